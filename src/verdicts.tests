// Plays many weeks by simple strategies, to keep the game neither hopeless nor trivial.
import ./evening { Recollection }
import ./letters { Excuse, Sentence }
import ./minds
import ./weeks

type Strategy = silence | confess_all | excuse_all | thoughtful

// Admits what the player's recollections make likely.
fn first_guess(week: Week, guest: Guest) -> List<Sentence> {
  memory: Recollection = week.evening.recollections[Int(guest)]
  likely = week.evening.chain.filter(incident => {
    if incident == memory.incident {
      memory.did_notice
    } else {
      memory.place == incident.place or (incident == :trousers and memory.place != :conservatory)
    }
  })

  likely.map(incident => Sentence { incident, gesture: :admit })
}

// Answers what a guest's last letter complained of. Excuses come first where they look safe.
fn follow_up(week: Week, heard: Mind) -> List<Sentence> {
  var letter = List<Sentence>(), purse = week.purse
  var excuses = Excuse.all.filter(excuse => {
    not heard.sentences.any(sentence => sentence.gesture == :excuse(excuse))
  })

  excuses.sort_by(excuse => excuse == minds.favorite_excuse(heard.guest))
  is_safe = not week.diary[week.day..].any(meeting => {
    meeting.host == heard.guest or (meeting.companion == heard.guest and not meeting.is_secret)
  })

  for incident in week.evening.chain {
    opinion = heard.opinion(incident)
    var grudge = opinion.grudge
    if grudge > 0 and not opinion.is_admitted {
      letter.push(Sentence { incident, gesture: :admit })
      grudge -= 2
    }

    // A reply only says how good a view its writer had of what the player has brought up.
    is_eyewitness = minds.mentions(heard.sentences, incident) and opinion.saw_plainly()
    can_excuse = opinion.story == :unexcused and not is_eyewitness
    if grudge > 0 and can_excuse and (is_safe or week.day >= 4) and excuses.pop() is some(excuse) {
      letter.push(Sentence { incident, gesture: :excuse(excuse) })
      grudge -= 2
    }

    // Two guineas are kept for the Duchess.
    reserve = if heard.guest == :duchess or week.day >= 4 { 0 } else { 2 }
    if grudge > 1 and purse > reserve {
      letter.push(Sentence { incident, gesture: :amends })
      purse -= 1
    }
  }

  letter
}

// `heard` is the guest's mind as their last letter showed it.
fn Strategy.letter(self, week: Week, guest: Guest, heard: Mind?) -> List<Sentence>? {
  chain = week.evening.chain
  admissions = chain.map(incident => Sentence { incident, gesture: :admit })
  match (self, heard) {
    (:thoughtful, none) => first_guess(week, guest)
    (:thoughtful, some(mind)) => {
      letter = follow_up(week, mind)
      if letter.is_empty() or is_friend(mind) { none } else { letter }
    }
    (:confess_all, none) => admissions
    (:excuse_all, none) => admissions + List.filled_by(chain.size, index => {
      Sentence { incident: chain[index], gesture: :excuse(Excuse.all[index % Excuse.all.size]) }
    })
    else => none
  }
}

fn play(seed: Int, strategy: Strategy) -> Ending {
  var week = Week.of_seed(seed), heard = Map<Guest, Mind>()
  while not week.is_over() {
    for guest in Guest.all {
      letter = strategy.letter(week, guest, heard.get(guest)) else continue
      if week.refusal(guest, letter) is none { week.post(guest, letter) }
    }

    for mail in week.next_day() { heard[mail.mind.guest] = mail.mind }
  }

  ending(week)
}

// How 200 different weeks end.
fn endings(strategy: Strategy) -> List<Ending> { List.filled_by(200, seed => play(seed, strategy)) }

test "thoughtless strategies seldom win" {
  strategy = each(Strategy.silence, Strategy.confess_all, Strategy.excuse_all)
  expect endings(strategy).count(end => end is :triumph | :invited) <= 4
}

test "a thoughtful player wins often, and meets every ending" {
  ends = endings(:thoughtful)
  expect 70 <= ends.count(end => end is :triumph | :invited) <= 150
  expect Ending.all.all(end => ends.has(end))
}
