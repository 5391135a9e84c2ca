// The writing desk: composing a letter, and how a line is refused. Other subjects that are tested
// through the game have files of their own, which AGENTS.md lists.
import ./fixtures { week_where }
import ./printed
import ./typing { refuse, type_in }
import ./vocabulary { Action }

// Other modules' tests need these to reach a game's private fields.
pub fn week_of(game: Game) -> read Week { game.week }
pub fn notebook_of(game: Game) -> read Notebook { game.notebook }
pub fn with_week(game: Game, take week: Week) -> Game { Game { ..game, week } }
pub fn game_of(take week: Week) -> Game { Game { seed: 0, week } }

// Nobody noticed anything.
pub fn quiet_game() -> Game { game_of(week_where([], :aunt, :quill)) }

test "Monday's advice is to ask, and shows how to write without saying what to admit" {
  page = Game(7).opening().replace("\n", " ")
  for line in ["ask about the Duchess", "write colonel", "admit", "send"] {
    expect page.contains("\"{line}\"")
  }

  expect not page.contains("admit trousers")
}

test "a letter is composed, corrected, sent and answered" {
  var game = quiet_game()
  draft = type_in(edit game, ["write colonel", "admit hat trifle", "amends hat", "undo", "read"])
  expect draft.contains("on my foot. I freely confess that I sat in your trifle.  Your wretched")
  expect type_in(edit game, ["send"])
    .contains("on Tuesday. You have 4 guineas, and your man has 1 trip left today.")
  morning = type_in(edit game, ["wait"])
  expect morning.starts_with("=== TUESDAY")
    and morning.contains("about my trifle? First I've heard")
}

test "a burned letter costs nothing" {
  var game = quiet_game()
  _ = type_in(edit game, ["write aunt", "amends hat pug", "burn"])
  expect game == quiet_game()
}

test "undo strikes out one sentence, and frees its guinea" {
  var game = Game(7)
  _ = type_in(edit game, ["write colonel", "admit trifle", "admit harp trifle shawl"])
  expect game.respond("undo").words().list().join(" ")
    == `You strike out: "It is my painful duty to report that I used Aunt Lavinia's shawl first as a mop and then as a kilt."`
  expect printed.paragraphs_of(game.respond("read"))[1]
    == "I freely confess that I sat in your trifle. I cannot sleep for thinking that I went in at one side of Miss Quill's harp and out at the other."
  _ = game.respond("amends trousers train trifle harp")
  expect refuse(edit game, "amends shawl").contains("haven't the guineas")
  expect type_in(edit game, ["undo", "amends shawl"]).starts_with("  \"By way of amends")
  expect game.respond("send").contains("You have 0 guineas")
}

test "a blank sheet gives way to another, to the morning or to the fire" {
  var game = Game(7)
  expect type_in(edit game, ["write aunt", "write quill", "send"]).starts_with("Dear Miss Quill,")
  expect game.week.posted == [weeks.Posted { reader: :quill, day: 0, letter: [] }]
  expect type_in(edit game, ["write bishop", "wait"]).starts_with("=== TUESDAY")
  expect refuse(edit game, "send").starts_with("You have no letter in hand.")
  expect type_in(edit game, ["write aunt", "burn"]) == "It burns beautifully. "
}

test "a line with nothing but small words prints the help" {
  var game = Game(7)
  expect game.respond(each("the", "the letter", ",")) == game.respond("help")
}

test "a line adds and prints just the sentences that are new" {
  verb = each("admit", "plead a wasp for", "blame the Bishop for", "amends for")
  var game = Game(7)
  _ = type_in(edit game, ["write colonel", "{verb} trifle"])
  var twin = copy game
  line = "{verb} {each("the trifle and the harp", "harp trifle harp")}"
  expect game.respond(line) == twin.respond("{verb} harp") and game == twin
  expect refuse(edit game, line) == "The letter says that already. "
  expect refuse(edit game, "{verb} trifle pug").starts_with("Nothing happened to any pug.")
  expect refuse(edit game, "{verb} trifle shawl pug").starts_with("Nothing happened to any pug.")
}

test "only new amends need more guineas" {
  var game = Game(7)
  _ = type_in(edit game, ["write colonel", "admit trifle harp", "amends trousers train trifle"])
  expect refuse(edit game, "amends trifle shawl harp").contains("haven't the guineas")
  expect game.respond("amends trifle harp")
    == quoted(Sentence { incident: :harp, gesture: :amends }, :colonel)
  expect type_in(edit game, ["send"]).contains("You have 0 guineas")
}

test "a name as the game prints it, or with its owner, adds the same sentence as the short one" {
  (long, short) = each(
    ("admit Her Grace's train", "admit train"),
    ("admit Aunt Lavinia's Kashmir shawl", "admit shawl"),
    ("plead a hopeless love for the harp", "plead love harp"),
    ("blame Colonel Thrupp for the regimental trifle", "blame colonel trifle"),
    ("admit my trousers", "admit trousers"),
    ("admit Thrupp's trifle and harp", "admit trifle harp"),
    ("admit Lavinia's shawl", "admit shawl"),
    ("admit the Bishop's old orchid", "admit orchid"),
  )

  begin = each("write bishop", "write colonel")
  var game = Game(7), twin = Game(7)
  answer = type_in(edit game, [begin, long])
  expect answer.starts_with("  \"") and answer == type_in(edit twin, [begin, short])
  expect game == twin
}

test "a refusal says why, and changes nothing" {
  (before, line, answer) = each(
    ("diary", "admit hat", "no letter in hand"),
    ("diary", "send", "no letter in hand"),
    ("diary", "grovel", "Complete Letter-Writer"),
    ("write aunt", "excuse hat", "wasp, wound, fever or love"),
    ("write aunt", "admit the hat and plead a wasp", "one command on each line"),
    ("write aunt", "undo", "blank already"),
    ("write aunt", "admit hat orchid", "Nothing happened to any orchid"),
    ("write aunt;admit hat pug", "admit pug hat", "says that already"),
    ("write aunt;admit hat", "wait", "still on the desk"),
    ("write aunt;admit hat", "write quill", "still on the desk"),
    ("write aunt;admit hat", "send the Bishop's letter", "The correct form is: send"),
    ("write aunt;admit hat", "burn the Bishop's letter", "The correct form is: burn"),
    ("write aunt;amends hat pug bust harp", "amends trifle", "haven't the guineas"),
    ("write aunt;send", "write aunt", "before one has been answered"),
    ("write aunt;send;write quill;send", "write bishop", "no more today"),
    ("write aunt;send;write quill;send", "ask bishop", "no more today"),
    ("write aunt;send;ask aunt", "write bishop", "no more today"),
    ("write aunt;admit hat", "ask quill", "still on the desk"),
    ("write aunt", "ask orchid", "Nothing happened to any orchid"),
    ("ask hat;write aunt", "ask about the Bishop's hat", "asked that already"),
    ("wait;wait;wait;wait;wait;write aunt", "ask aunt", "too late for enquiries"),
  )

  var game = quiet_game()
  _ = type_in(edit game, before.split(';').map(step => "{step}"))
  expect refuse(edit game, line).contains(answer)
}

test "a harmless line doesn't send, burn, wait or quit" {
  var game = Game(7)
  _ = type_in(edit game, ["wait", "wait", "wait", "wait", "wait", "write duchess"])
  (line, answer) = each(
    ("next letter", "\"next\" is not in your"),
    ("next", "\"next\" is not in your"),
    ("the post", "with its verb first"),
    ("post", "The correct form is: send"),
    ("the wait", "with its verb first"),
    ("a burn", "with its verb first"),
    ("quit the letter", "The correct form is: quit"),
    ("exit letter", "The correct form is: quit"),
  )

  expect refuse(edit game, line).contains(answer)
  sent = type_in(edit game, [each("post the letter", "post it", "I send it")])
  expect sent.starts_with("Your Grace,") and sent.contains("your man has 1 trip left")
  expect game.respond("sleep on it").starts_with("=== SUNDAY")
}

test "a line with a word too many is refused for that word" {
  (line, answer) = each(
    ("admit Aunt Lavinia's best shawl", "\"best\" is not in your Complete Letter-Writer."),
    ("send Her Grace's letter", "The correct form is: send"),
  )

  var game = Game(7)
  _ = game.respond("write bishop")
  expect refuse(edit game, line).starts_with(answer)
}

test "a guest's possessive isn't called unknown" {
  var game = Game(7)
  _ = game.respond("write colonel")
  expect refuse(edit game, "admit the Bishop's orchidd").starts_with("\"orchidd\" is not in your")
  expect refuse(edit game, "admit the Bishop's").starts_with("Name an owner only")
  expect refuse(edit game, "admit the Bishop's trifle").starts_with("Name an owner only")
  expect refuse(edit game, "ask about the Bishop's").starts_with("The correct form is: ask about")
}

test "a possessive that isn't the incident's owner is refused" {
  var game = Game(7)
  _ = game.respond("write colonel")
  line = each(
    "ask about the Duchess's orchid",
    "ask about the Duchess's and the train",
    "admit the harp's and the trifle",
    "admit the Bishop's trifle",
    "admit the butler's harp",
    "admit Grace's train",
    "admit Laviniaa's shawl",
    "admit the Duchess's trousers",
  )

  _ = refuse(edit game, line)
}

type Step = act(Action) | begin(Guest) | add(List<Sentence>) | enquire(Topic) | noise(Text)

fn Step.lines(self) -> List<Text> {
  match self {
    :act(action) => [action.name]
    :begin(guest) => ["write {guest.name}"]
    :add(sentences) => sentences.map(printed.line_for)
    :enquire(topic) => ["ask {printed.name_of(topic)}"]
    :noise(text) => [text]
  }
}

test "every line is answered, and the week can always be finished" (seed: Int, steps: List<Step>) {
  var game = Game(seed)
  for line in steps.flat_map(step => step.lines()) {
    if game.is_finished() { return }
    expect game.respond(line).ends_with("\n")
  }

  for line in ["send", "wait", "wait", "wait", "wait", "wait", "wait"] {
    if not game.is_finished() { _ = game.respond(line) }
  }

  expect game.is_finished()
}
