import ./commands { Action }
import ./evening { View }
import ./fixtures { week_where }
import ./incidents { Incident }
import ./letters { Excuse }

fn quiet_game() -> Game { Game { seed: 0, week: week_where([], :aunt, :quill) } }

// Types each line, and returns the answer to the last.
fn Game.type_in(edit self, lines: [Text]) -> Text {
  var answer = ""
  for line in lines { answer = @respond(line) }
  answer.replace("\n", " ")
}

test "a letter is composed, corrected, sent and answered" {
  var game = quiet_game()
  draft = game.type_in(["write colonel", "admit hat trifle", "amends hat", "undo", "read"])
  expect draft.contains("on my foot. I freely confess that I sat in your trifle.  Your wretched")
  expect game.type_in(["send"])
    .contains("on Tuesday. You have 4 guineas, and may send 1 letter today.")
  morning = game.type_in(["wait"])
  expect morning.starts_with("=== TUESDAY")
    and morning.contains("about my trifle? First I've heard")
}

test "a burned letter costs nothing" {
  var game = quiet_game()
  _ = game.type_in(["write aunt", "amends hat pug", "burn"])
  expect game == quiet_game()
}

test "a refusal says why, and changes nothing" {
  (before, line, answer) = each(
    ("diary", "admit hat", "no letter in hand"),
    ("diary", "send", "no letter in hand"),
    ("diary", "grovel", "Complete Letter-Writer"),
    ("write aunt", "excuse hat", "wasp, wound, fever or love"),
    ("write aunt", "undo", "blank already"),
    ("write aunt", "admit hat orchid", "Nothing happened to any orchid"),
    ("write aunt;admit hat", "admit pug hat", "says that already"),
    ("write aunt;admit hat", "wait", "still on the desk"),
    ("write aunt;admit hat", "write quill", "still on the desk"),
    ("write aunt;amends hat pug bust harp", "amends trifle", "haven't the guineas"),
    ("write aunt;send", "write aunt", "before one has been answered"),
    ("write aunt;send;write quill;send", "write bishop", "no more today"),
  )

  var game = quiet_game()
  _ = game.type_in(before.split(';').map(step => "{step}"))
  unchanged = copy game
  expect game.type_in([line]).contains(answer)
  expect game == unchanged
}

type Step =
  | act(Action)
  | begin(Guest)
  | own_up(Incident)
  | plead(Incident, Excuse)
  | accuse(Incident, Guest)
  | pay(Incident)
  | noise(Text)

fn Step.line(self) -> Text {
  match self {
    :act(action) => action.name
    :begin(guest) => "write {guest.name}"
    :own_up(incident) => "admit {incident.name}"
    :plead(incident, excuse) => "excuse {incident.name} {excuse.name}"
    :accuse(incident, guest) => "blame {guest.name} {incident.name}"
    :pay(incident) => "amends {incident.name}"
    :noise(text) => text
  }
}

test "every line is answered, and the week can always be finished" (seed: Int, steps: List<Step>) {
  var game = Game(seed)
  for step in steps {
    if game.is_finished() { return }
    expect game.respond(step.line()).ends_with("\n")
  }

  for line in ["send", "wait", "wait", "wait", "wait", "wait", "wait"] {
    if not game.is_finished() { _ = game.respond(line) }
  }

  expect game.is_finished()
}

test "the notes show what the post has said, and nothing sooner" {
  seen: List<(Guest, Incident, View)> = [
    (:aunt, :pug, :plain),
    (:aunt, :hat, :glimpse),
    (:aunt, :harp, :plain),
  ]
  var game = Game { seed: 0, week: week_where(seen, :aunt, :quill) }
  blank = game.respond("notes")
  _ = game.type_in([
    "write aunt", "admit pug", "excuse hat wasp", "blame quill bust", "send", "wait",
  ])
  expect game.respond("notes") == blank  // Miss Quill has complained, but the reply isn't due.
  _ = game.respond("wait")
  rows = game.respond("notes").lines().map(line => line.words().list().join(" "))
  expect rows[3..9] == [
    "trousers ? ? ? - ?",
    "bust ? ? ? !!!!! ?",
    "trifle ? ? ? - ?",
    "pug ? ? ? !! ?",
    "hat ? ? ? (wasp) ?",
    "harp ? ? ? !!! ?",
  ]

  expect game.type_in(["write aunt"])
    .contains("Aunt Lavinia was furious. Unforgiven: bust !!!!!, pug !! (admitted), harp !!!")
}

test "confessing everything at the last minute loses evening 9" {
  everything = "admit trousers bust trifle shawl hat harp"
  var game = Game(9)
  _ = game.type_in(["wait", "wait", "wait", "wait"])
  _ = game.type_in(["write quill", everything, "amends harp", "send", "wait"])
  _ = game.type_in(["write colonel", everything, "amends trifle", "send"])
  sunday = game.type_in(["write duchess", everything, "amends trousers bust", "send", "wait"])
  expect sunday.contains("NEVER INVITED AGAIN")
}

test "the etiquette warns of the last straw, and the notes record it" {
  var game = quiet_game()
  expect game.type_in(["help"]).contains("The Duchess can forgive five incidents, but never six.")
  _ = game.type_in(["write duchess", "admit trousers bust trifle pug hat harp", "send"])
  expect game.type_in(["wait", "wait", "wait", "notes"]).contains("The Duchess was lost to you")
}
