// One sitting of the game: takes each line that the player types, and returns what to print.
import ./asides { Asides }
import ./briefing
import ./calendar { day_name }
import ./commands { Command, Mistake }
import ./enquiries { Topic }
import ./epilogue
import ./guests { Guest }
import ./incidents { Incident }
import ./letters { Sentence }
import ./notebook { Notebook, all_six_warning, keeps_warning }
import ./prose { hanging, paragraph }
import ./replies
import ./servants
import ./verdicts
import ./weeks { Morning, Refusal, Week }

data Draft { reader: Guest, sentences: List<Sentence> = [] }

pub type Game {
  seed: Int,
  week: Week,
  notebook: Notebook = Notebook(),
  asides: Asides = Asides(),
  draft: Draft? = none,
  has_quit: Bool = false,
}
  // Whatever the player has been shown that the Duchess knows of, she does.
  claim is_true_of_duchess(@notebook, @week)

  // The warning is never withdrawn.
  claim every method { keeps_warning(old @notebook, @notebook) }

spec fn is_true_of_duchess(notes: Notebook, week: Week) -> Bool {
  every incident: Incident {
    if notes.known_to_duchess.has(incident) { duchess_knows(week, incident) }
  }
}

spec fn duchess_knows(week: Week, incident: Incident) -> Bool {
  week.opinion(:duchess, incident).is_known()
}

// It's never withdrawn, so this still applies to the game on Sunday.
pub proof fn warning_never_cries_wolf(game: Game) {
  require game.notebook.is_warning_due()

  claim Incident.all.count(incident => duchess_knows(game.week, incident)) >= 6
  claim verdicts.ending(game.week) is not :triumph | :invited
}

// Why a command can't be carried out at the writing desk.
type Hitch = no_draft | unfinished(Guest) | nothing_to_undo | said_already

const ruled_line = "-".repeat(prose.page_width)

pub fn Game.new(seed: Int) -> Game {
  week = Week.of_seed(seed)
  var notebook = Notebook()
  notebook.record_recollection(week.evening.recollections[Int(Guest.duchess)])
  Game { seed, week, notebook }
}

pub fn Game.is_finished(self) -> Bool { @has_quit or @week.is_over() }

pub fn Game.opening(self) -> Text {
  pages = [
    "APOLOGIES TO THE DUCHESS (evening {@seed})\n",
    paragraph(
      "You are Augustus Pym, and you have until Sunday to be forgiven. You know exactly what you did at the reception. You do not know how much of it anybody noticed."
    ),
    briefing.disaster(@week.evening),
    briefing.company(),
    briefing.diary(@week),
    "{@heading()}\n{@agenda()}",
    paragraph(
      "Try \"ask about the Duchess\", and your man Mossop will find out below stairs what she knows. For a letter, try \"write colonel\", then \"admit\" with an incident that you think he noticed, then \"send\". Type \"help\" first if you would like to know the etiquette."
    ),
  ]

  pages.join("\n")
}

// A line that's refused changes nothing.
pub fn Game.respond(edit self, line: Str) -> Text {
  require not @is_finished()

  @obey(commands.parse(line)) catch e {
    paragraph(match e {
      Mistake(mistake) => mistake_text(mistake)
      Hitch(hitch) => hitch_text(hitch)
      Refusal(refusal) => refusal_text(refusal)
    })
  }
}

fn Game.obey(edit self, command: Command) -> Text {
  // A command that's refused costs nothing, and leaves the day and the letter as they were.
  claim if fails { identical(self, old self) }

  match command {
    :write(reader) => @begin(reader)
    :add(sentences) => @add(sentences)
    :ask(topic) => @ask(topic)
    :act(:undo) => @undo()
    :act(:read) => {
      draft = @draft else fail Hitch.no_draft
      letters.letter_text(draft.sentences, draft.reader)
    }
    :act(:send) => @send()
    :act(:burn) => {
      _ = @draft.take() else fail Hitch.no_draft
      "It burns beautifully.\n"
    }
    :act(:wait) => @wait()
    :act(:story) => briefing.disaster(@week.evening)
    :act(:guests) => briefing.company()
    :act(:diary) => briefing.diary(@week)
    :act(:notes) => @notebook.page(@week.evening.chain)
    :act(:help) => briefing.help()
    :act(:quit) => {
      @has_quit = true
      "You lay down your pen, and look up the boats to Boulogne.\n"
    }
  }
}

// A blank sheet can be dropped without asking.
fn Game.check_desk_is_clear(self) {
  if @draft is some(draft) and not draft.sentences.is_empty() {
    fail Hitch.unfinished(draft.reader)
  }
}

fn Game.begin(edit self, reader: Guest) -> Text {
  @check_desk_is_clear()
  if @week.refusal(reader, []) is some(reason) { fail reason }
  @draft = Draft { reader }
  recollection = briefing.recollection(@week.evening.recollections[Int(reader)])
  memory = @notebook.reminder(reader, recollection)
  incidents = @week.evening.chain.map(incident => incident.name).join(", ")
  should_warn = reader == :duchess and @notebook.is_warning_due()
  paragraph("You take a fresh sheet. {memory}")
    + @notebook.reported_of(reader)
    + (if should_warn { all_six_warning } else { "" })
    + paragraph("On your conscience: {incidents}.")
}

fn Game.add(edit self, sentences: [Sentence]) -> Text {
  // A player who is led to think that the letter has these sentences is right.
  claim if succeeds or fails Hitch.said_already {
    @draft is some(draft) and every sentence in sentences { draft.sentences.has(sentence) }
  }

  edit draft = @draft else fail Hitch.no_draft
  added = sentences.filter(sentence => not draft.sentences.has(sentence))
  if added.is_empty() { fail Hitch.said_already }
  if @week.refusal(draft.reader, draft.sentences + added) is some(reason) { fail reason }
  draft.sentences.extend(added)
  added.map(sentence => quoted(sentence, draft.reader)).join("")
}

fn quoted(sentence: Sentence, reader: Guest) -> Text {
  hanging("  ", "\"{letters.sentence_text(sentence, reader)}\"")
}

fn Game.undo(edit self) -> Text {
  edit draft = @draft else fail Hitch.no_draft
  struck = draft.sentences.pop() else fail Hitch.nothing_to_undo
  "You strike out:\n{quoted(struck, draft.reader)}"
}

fn Game.send(edit self) -> Text {
  draft = @draft else fail Hitch.no_draft
  @week.post(draft.reader, draft.sentences)
  @notebook.record_sent(draft.reader, draft.sentences)
  letter = letters.letter_text(draft.sentences, draft.reader)
  expected = day_name(@week.reply_day(draft.reader))
  @draft = none
  "{letter}\nYour man runs round with it. Expect an answer on {expected}.\n{@means()}"
}

fn Game.ask(edit self, topic: Topic) -> Text {
  @check_desk_is_clear()
  beer = if @week.enquiry_cost() > 0 { " and a guinea for beer" } else { "" }
  @week.ask(topic)
  @draft = none
  errand = "goes to ask below stairs about {servants.subject(topic)}"
  paragraph("Mossop takes his bowler{beer}, and {errand}. He will report tomorrow.") + @means()
}

fn Game.wait(edit self) -> Text {
  claim if fails { identical(self, old self) }

  @check_desk_is_clear()
  @draft = none
  morning = @week.next_day()
  @take_notes(morning)
  @morning_page(morning)
}

fn Game.take_notes(edit self, morning: Morning) {
  // The notebook believes what it's given. So the warning is true only if the post is right about
  // what the Duchess knows, and Mossop is right about what anyone does.
  proved require every mail in morning.post {
    every incident: Incident {
      if notebook.shows_duchess_knows(mail, incident) { duchess_knows(@week, incident) }
    }
  }

  proved require every report in morning.reports {
    every finding in report.findings {
      finding.knowledge == :unaware or @week.opinion(finding.guest, finding.incident).is_known()
    }
  }

  for mail in morning.post {
    invariant is_true_of_duchess(@notebook, @week)
    invariant keeps_warning(old @notebook, @notebook)

    @notebook.record_mail(mail)
  }

  for report in morning.reports {
    invariant is_true_of_duchess(@notebook, @week)
    invariant keeps_warning(old @notebook, @notebook)

    @notebook.record_report(report)
  }
}

// The notebook has to have this morning's news already, since that may bring on the warning.
fn Game.morning_page(edit self, morning: Morning) -> Text {
  var pages: List<Text> = [@heading()]
  if morning.post.is_empty() { pages.push("Nothing in the post but a tailor's circular.\n") }
  for mail in morning.post {
    letter = replies.mail_text(mail, edit @asides)
    pages.push("From {mail.mind.guest.title}:\n\n{letter}\n{ruled_line}\n")
  }

  reports = @notebook.reports
  for at in reports.size - morning.reports.size..reports.size {
    pages.push("{servants.report_text(reports[at], reports[..at])}\n{ruled_line}\n")
  }

  if not @week.is_over() and @notebook.is_warning_due() { pages.push(all_six_warning) }
  pages.push(if @week.is_over() { epilogue.page(@week) } else { @agenda() })
  pages.join("\n")
}

fn Game.heading(self) -> Text {
  "{"=== {day_name(@week.day).upper_ascii()} ".pad_end(prose.page_width, '=')}\n"
}

fn Game.agenda(self) -> Text {
  var text = paragraph("This afternoon: {briefing.engagement(@week.diary[@week.day])}")
  awaited = Guest.all.filter(guest => @week.is_awaiting(guest)).map(guest => "{guest.title}")
  if not awaited.is_empty() {
    text.add(paragraph("You are waiting to hear from {prose.listed(awaited)}."))
  }

  if @week.day == calendar.verdict_day - 1 { text.add("It is the last day for letters.\n") }
  text + @means()
}

fn Game.means(self) -> Text {
  left = @week.trips_left()
  if left == 0 {
    return "That is all that he will carry today. Type \"wait\" for the morning.\n"
  }

  purse = @week.purse.with_noun("guinea", "guineas")
  text = "You have {purse}, and your man has {left.with_noun("trip", "trips")} left today.\n"
  if @week.is_too_late_to_ask() { return text }
  "{text}The next enquiry {if @week.enquiry_cost() == 0 { "is free" } else { "costs a guinea" }}.\n"
}

fn mistake_text(mistake: Mistake) -> Text {
  match mistake {
    :unknown_word(word) =>
      "\"{word}\" is not in your Complete Letter-Writer. Type \"help\" for what is."
    :misplaced_word => "Give one command on each line, with its verb first. \"help\" lists them."
    :misplaced_owner => "Name an owner only just before a thing of theirs, or leave the owner out."
    :usage(usage) => "The correct form is: {usage}"
  }
}

fn hitch_text(hitch: Hitch) -> Text {
  match hitch {
    :no_draft => "You have no letter in hand. Begin one with, say, \"write duchess\"."
    :unfinished(reader) =>
      "Your letter to {reader.title} is still on the desk. Either \"send\" it or \"burn\" it."
    :nothing_to_undo => "The page is blank already."
    :said_already => "The letter says that already."
  }
}

fn refusal_text(refusal: Refusal) -> Text {
  match refusal {
    :week_over => "It is too late for letters."
    :no_more_today => "Your man will carry no more today. Type \"wait\" for the morning."
    :awaiting_reply => "One cannot write again before one has been answered."
    :too_late_to_ask => "It is too late for enquiries. The answer would come with the verdict."
    :asked_already => "You have asked that already today. You will hear in the morning."
    :too_costly => "You haven't the guineas for that."
    :never_happened(incident) =>
      "Nothing happened to any {incident.name}. Let us not add to the list."
  }
}
