// The warning that the Duchess knows of all six.
import ./calendar { day_name }
import ./fixtures { busy_week, week_where }
import ./game { Game, game_of, notebook_of, week_of }
import ./guests { Guest }
import ./incidents { Incident }
import ./model { Model }
import ./printed { comes_before, names, says }
import ./sittings { Plan, plan_for, plans_for, type_week }
import ./typing { column, expect_asked, type_in }
import /test/recipes { Letter }

const warning_line = "The Duchess knows of all six. Her invitation is past praying for."

// A page that warns has to do so once, on a line of its own.
fn warns(page: Str) -> Bool {
  count = page.lines().count(line => line == warning_line)
  expect count <= 1 and page.count("past praying") == count
  count == 1
}

// Waits out the week, and returns the days whose mornings had the warning.
fn mornings_warned(edit game: Game) -> Text {
  var days = List<Text>()
  while not game.is_finished() {
    if warns(game.respond("wait")) { days.push(day_name(week_of(game).day)) }
  }

  days.join(" ")
}

// How many incidents she really knows of.
fn count_known_to_duchess(game: Game) -> Int {
  Incident.all.count(incident => week_of(game).opinion(:duchess, incident).is_known())
}

test "the warning follows a report that the Duchess knows of all six, and comes until Saturday" {
  var game = Game(2)
  expect_asked(edit game, ["duchess"])
  expect not warns(game.respond("notes"))
  tuesday = game.respond("wait")
  [report] = printed.reports_in(tuesday, 1) else panic("one report was due")
  expect report.findings.count(finding => finding.knowledge != :unaware) == 6
  expect warns(tuesday) and tuesday.contains("---\n\n{warning_line}\n\nThis afternoon")
  expect mornings_warned(edit game) == "Wednesday Thursday Friday Saturday"
}

test "the notes and her sheet have the warning, and the week goes on" {
  var game = Game(2)
  _ = type_in(edit game, ["ask duchess", "wait"])
  notes = game.respond("notes")
  expect warns(notes) and notes.contains("been forgiven.\n\n{warning_line}\n\nWHAT MOSSOP")
  sheet = game.respond("write duchess")
  expect warns(sheet) and sheet.contains("{warning_line}\nOn your conscience")
  expect not warns(game.respond("write colonel"))
  expect game.respond("admit trousers").starts_with("  \"")
  expect game.respond("send").contains("Your man runs round with it.")
  expect_asked(edit game, ["bishop"])
  wednesday = game.respond("wait")
  expect comes_before(wednesday, "From the Colonel:", "Mossop, on the Bishop:")
  expect warns(wednesday) and comes_before(wednesday, "Mossop, on the Bishop:", warning_line)
  expect type_in(edit game, ["write duchess", "admit hat", "send"]).contains("Your man runs round")
}

test "the warning follows a postscript that reaches the sixth, though three are forgiven" {
  var game = Game(4)
  _ = type_in(edit game, [
    "write duchess",
    "admit trousers bust punch",
    "amends trousers bust",
    "send",
  ])
  for _ in 0..2 { expect not warns(game.respond("wait")) }
  thursday = game.respond("wait")
  [reply] = printed.post_in(thursday) else panic("one reply was due")
  expect reply.paragraphs.count(text => says(text, :duchess, :forgiven)) == 3
  postscript = reply.paragraphs.first_where(text => text.starts_with("P.S.")) else panic("no P.S.")
  for incident in [Incident.shawl, :hat, :sonnets] { expect names(postscript, incident) }
  expect warns(thursday) and comes_before(thursday, "P.S.", warning_line)
  notes = game.respond("notes")
  expect warns(notes) and notes.ends_with("The Duchess was furious.\n\n{warning_line}\n")
}

test "what the Duchess read of counts toward the six" {
  var game = Game(7)
  _ = type_in(edit game, ["ask duchess", "write duchess", "admit trifle shawl orchid harp", "send"])
  tuesday = game.respond("wait")
  expect column(edit game, :duchess) == "plain plain knows knows knows knows"
  expect warns(tuesday) and comes_before(tuesday, "Mossop, on the Duchess:", warning_line)
}

test "five aren't enough for the warning" {
  var game = Game(7)
  _ = type_in(edit game, ["ask duchess", "write duchess", "admit trifle shawl harp", "send"])
  for line in ["wait", "wait", "wait", "notes"] { expect not warns(game.respond(line)) }
  sheet = game.respond("write duchess")
  expect sheet.starts_with("You take a fresh sheet") and not warns(sheet)
  expect mornings_warned(edit game) == "" and count_known_to_duchess(game) == 5
}

test "there's no warning for another guest who knows of all six" {
  var game = Game(7)
  _ = type_in(edit game, ["write colonel", "admit trousers train trifle shawl orchid harp", "send"])
  tuesday = game.respond("wait")
  expect tuesday.contains("From the Colonel:") and not warns(tuesday)
  expect mornings_warned(edit game) == ""
}

test "there's no warning for losing the Duchess by blame" {
  var game = Game(7)
  _ = type_in(edit game, ["write duchess", "blame duchess for trousers", "send"])
  for _ in 0..3 { expect not warns(game.respond("wait")) }
  notes = game.respond("notes")
  expect notes.contains("The Duchess was lost to you for good.") and not warns(notes)
  expect mornings_warned(edit game) == ""
}

test "the warning doesn't give away gossip that the player hasn't heard of" {
  var game = Game(2)
  for line in ["wait", "notes", "write duchess"] { expect not warns(game.respond(line)) }
  expect count_known_to_duchess(game) == 6
  expect not warns(game.respond("wait"))
  expect_asked(edit game, ["duchess"])
  expect mornings_warned(edit game) == "Thursday Friday Saturday"
}

test "a letter that brings up all six with the Duchess is warned of as soon as it's sent" {
  var game = Game(7)
  _ = type_in(edit game, [
    "write duchess",
    "admit trousers train trifle shawl orchid",
    "plead wasp harp",
  ])
  expect not warns(game.respond("notes")) and not warns(game.respond("send"))
  expect warns(game.respond("notes"))
  expect mornings_warned(edit game) == "Tuesday Wednesday Thursday Friday Saturday"
}

test "what the player remembers the Duchess noticing counts, but not what she missed" {
  var noticed = Set<Bool>()
  for seed in 0..20 {
    var game = Game(seed)
    memory = copy week_of(game).evening.recollections[0]
    rest = week_of(game).evening.chain.filter(incident => incident != memory.incident)
    _ = type_in(
      edit game,
      ["write duchess"] + rest.map(incident => "admit {incident.name}") + ["send"],
    )
    expect warns(game.respond("notes")) == memory.did_notice
    noticed.add(memory.did_notice)
  }

  expect noticed.size == 2
}

// She saw the harp, and meets the Colonel daily. On Tuesday, she's sent the other five.
fn game_with_harp_unshown() -> Game {
  var game = game_of(week_where([(:duchess, :harp, :plain)], :duchess, :colonel))
  _ = type_in(edit game, ["wait", "write duchess", "admit trousers bust trifle pug hat", "send"])
  game
}

test "another guest's reply counts if it says that the Duchess told them of the sixth" {
  var game = game_with_harp_unshown(), twin = copy game
  _ = type_in(edit game, ["write colonel", "admit harp", "send"])
  wednesday = game.respond("wait")
  expect wednesday.contains("a report on the harp from the Duchess") and warns(wednesday)

  // He complains that the harp was left out, and doesn't say who told him. Her reply is on Friday.
  _ = type_in(edit twin, ["write colonel", "send"])
  expect mornings_warned(edit twin) == "Friday Saturday"
}

test "another guest's postscript counts if it has the sixth from the Duchess" {
  var game = game_of(week_where([(:duchess, :harp, :plain)], :duchess, :colonel))
  _ = type_in(edit game, ["write duchess", "admit trousers bust trifle pug hat", "send"])
  _ = type_in(edit game, ["write colonel", each("admit hat", "plead wasp harp"), "send"])
  expect not warns(game.respond("notes")) and warns(game.respond("wait"))
}

test "a report on the sixth incident counts" {
  var game = game_with_harp_unshown()
  expect_asked(edit game, ["harp"])
  expect mornings_warned(edit game) == "Wednesday Thursday Friday Saturday"
}

fn expect_warnings(edit game: Game, shown: Set<Incident>, model: Model) {
  expect notebook_of(game).known_to_duchess == shown
  for incident in shown { expect model.people[0].feelings[incident].source is not none }
  expect warns(game.respond("notes")) == (shown.size == 6)
  for guest in Guest.all {
    sheet = game.respond("write {guest.name}")
    is_hers = guest == :duchess and sheet.starts_with("You take a fresh sheet")
    expect warns(sheet) == (is_hers and shown.size == 6)
    _ = game.respond("burn")
  }
}

// Keeps by hand what a week's pages and letters have shown that the Duchess knows of. The warning
// has to come just when that's all six. Returns whether it did.
fn check_warnings(seed: Int, plan: Plan) -> Bool {
  game = Game(seed)
  chain = week_of(game).evening.chain
  opening = game.opening().words().list().join(" ")
  var shown = Set.of(chain.filter(incident => opening.contains("lorgnette at the {incident.name}")))
  _ = type_week(game, plan, (edit sitting, event) => {
    day = sitting.model.day
    if event is :sent(:duchess, sentences) {
      shown.extend(sentences.map(sentence => sentence.incident))
    }

    match event {
      :morning(page, _) if day == 6 => {
        expect not warns(page)
        expect shown.size < 6 or printed.ending_in(page) is not :triumph | :invited
      }
      :morning(page, _) => {
        shown.extend(chain.filter(incident => printed.tells_duchess_knows(page, day, incident)))
        expect warns(page) == (shown.size == 6)
      }
      else => expect_warnings(edit sitting.game, shown, sitting.model)
    }
  })

  shown.size == 6
}

test "the warning comes just when the player has been shown all six" (
  seed: Int,
  recipe: List<Letter>,
) {
  set_time_limit(120s)
  for plan in plans_for(seed, recipe) { _ = check_warnings(seed, plan) }
}

test "the warning is true and is never withdrawn, in three hundred busy weeks" {
  set_time_limit(120s)
  does_ask = each(false, true)
  warned =
    List.filled_by(300, seed => check_warnings(seed, plan_for(seed, busy_week(seed), does_ask)))
  expect warned.has(true) and warned.has(false)
}
