// A simple but thoughtful player, by whom the game's balance is measured. It types lines and reads
// the answers, and is given nothing else, not even the evening's number. So it can't use anything
// that the game hasn't printed.
import ./enquiries { Report }
import ./guests { Guest }
import ./incidents { Incident }
import ./letters { Excuse, Sentence }
import ./printed

data Player {
  day: Int = 0,
  purse: Int = 4,
  pleas: List<(Guest, Incident, Excuse)> = [],
  plain_views: List<(Guest, Incident)> = [],
  asked: List<Guest> = [],
}

// `enter` types a line, and returns the answer. This returns what's printed on Sunday.
pub fn play_week(does_ask: Bool, enter: fn(Str) -> Text) -> Text {
  var player = Player {}, morning = ""
  for day in 0..6 {
    player.day = day
    diary = enter("diary")
    for guest in Guest.all {
      sheet = enter("write {guest.name}")
      if not sheet.starts_with("You take a fresh sheet.") { continue }
      if does_ask and player.would_ask_first(guest) {
        expect enter("ask {guest.name}").starts_with("Mossop takes his bowler,")
        player.asked.push(guest)
        continue
      }

      letter = player.compose(guest, sheet, diary) else continue
      for sentence in letter { expect enter(printed.line_for(sentence)).starts_with("  \"") }
      expect enter("send").contains("Your man runs round with it.")
      player.remember(guest, letter)
    }

    morning = enter("wait")
    player.read_post(morning)
    for report in printed.reports_in(morning, day + 1) { player.read_report(report) }
  }

  morning
}

// While enquiries are free, a first letter waits a day for a report.
fn Player.would_ask_first(self, guest: Guest) -> Bool { @asked.size < 2 and not @asked.has(guest) }

// `sheet` has a recollection of a guest who hasn't yet replied, and otherwise their grievances.
fn Player.compose(self, guest: Guest, sheet: Str, diary: Str) -> List<Sentence>? {
  text = sheet.replace("\n", " ")
  (memory, some(conscience)) = text.cut_text("On your conscience:") else panic("no incidents")
  if printed.mood_in(memory, guest) is some(mood) {
    if mood == "warm" or mood == "civil" { return none }
    letter = @follow_up(guest, memory.cut_text("Mossop").0, is_staying_in(guest, diary))
    return if letter.is_empty() { none } else { letter }
  }

  if @asked.has(guest) { return @informed_letter(guest, sheet) }
  first_guess(memory, Incident.all.filter(incident => conscience.contains(" {incident.name}")))
}

// Admits just what Mossop says is known, and pays for what was the reader's own.
fn Player.informed_letter(self, guest: Guest, sheet: Str) -> List<Sentence> {
  var letter = List<Sentence>(), purse = @purse
  for incident, (_, knowledge) in printed.reported_in(sheet, guest) {
    if knowledge == :unaware { continue }
    letter.push(Sentence { incident, gesture: :admit })
    if (incident.owner else :duchess) == guest and purse > 0 {
      letter.push(Sentence { incident, gesture: :amends })
      purse -= 1
    }
  }

  letter
}

// Admits what the recollection makes likely.
fn first_guess(memory: Str, chain: [Incident]) -> List<Sentence> {
  likely = chain.filter(incident => {
    if memory.contains("the {incident.name}.") {
      not memory.contains("and missed")
    } else {
      memory.contains(incident.place.title)
        or (incident == :trousers and not memory.contains("conservatory"))
    }
  })

  likely.map(incident => Sentence { incident, gesture: :admit })
}

fn is_staying_in(guest: Guest, diary: Str) -> Bool {
  (meetings, _) = diary.cut_text("Sunday")
  not meetings.lower_ascii().contains(guest.title.lower_ascii())
}

// What the page on the guests hints at.
table weakness(guest: Guest) -> Excuse? {
  :duchess => none
  :colonel => :wound
  :bishop  => :wasp
  :aunt    => :fever
  :quill   => :love
}

// Answers what a guest's last letter complained of. Excuses come first where they look safe.
fn Player.follow_up(self, guest: Guest, reminder: Str, is_safe: Bool) -> List<Sentence> {
  var letter = List<Sentence>(), purse = @purse
  pleas = @pleas.filter(plea => plea.0 == guest)
  var excuses = Excuse.all.filter(excuse => not pleas.any(plea => plea.2 == excuse))
  excuses.sort_by(excuse => excuse == weakness(guest))
  (_, some(grievances)) = reminder.cut_text("Unforgiven:") else return []
  for grievance in grievances.split(',') {
    incident = Incident.from_name(grievance.words().list()[0]) else panic("no such incident")
    var grudge = grievance.count("!")
    if not grievance.contains("(admitted)") {
      letter.push(Sentence { incident, gesture: :admit })
      grudge -= 2
    }

    can_excuse =
      not pleas.any(plea => plea.1 == incident) and not @plain_views.has((guest, incident))
    if grudge > 0 and can_excuse and (is_safe or @day >= 4) and excuses.pop() is some(excuse) {
      letter.push(Sentence { incident, gesture: :excuse(excuse) })
      grudge -= 2
    }

    // Two guineas are kept for the Duchess.
    reserve = if guest == :duchess or @day >= 4 { 0 } else { 2 }
    if grudge > 1 and purse > reserve {
      letter.push(Sentence { incident, gesture: :amends })
      purse -= 1
    }
  }

  letter
}

fn Player.remember(edit self, guest: Guest, letter: [Sentence]) {
  for sentence in letter {
    if sentence.gesture == :amends { @purse -= 1 }
    if sentence.gesture is :excuse(excuse) { @pleas.push((guest, sentence.incident, excuse)) }
  }
}

// A reply only says how good a view its writer had of what the player has brought up.
fn Player.read_post(edit self, morning: Str) {
  for received in printed.post_in(morning) {
    for text in received.paragraphs {
      for incident in Incident.all {
        if printed.claims_plain_view(text, received.sender, incident) {
          @plain_views.push((received.sender, incident))
        }
      }
    }
  }
}

fn Player.read_report(edit self, report: Report) {
  for finding in report.findings {
    if finding.knowledge == :plain_view { @plain_views.push((finding.guest, finding.incident)) }
  }
}
