// The notes, and what a fresh sheet recalls. The warning has its own tests, in warnings.tests.
import ./evening { View }
import ./fixtures { busy_week, week_where }
import ./game { Game, game_of, quiet_game, week_of }
import ./model { Delivery, Feeling, Model, Person }
import ./printed { comes_before }
import ./sittings { Plan, plan_for, plans_for, type_week }
import ./typing { column, expect_asked, type_in }
import /test/recipes { Letter }

test "the notes show what the post has said, and nothing sooner" {
  seen: List<(Guest, Incident, View)> = [
    (:aunt, :pug, :plain),
    (:aunt, :hat, :glimpse),
    (:aunt, :harp, :plain),
  ]
  var game = game_of(week_where(seen, :aunt, :quill))
  blank = game.respond("notes")
  _ = type_in(edit game, [
    "write aunt", "admit pug", "excuse hat wasp", "blame quill bust", "send", "wait",
  ])

  // Miss Quill has complained, but the reply isn't due.
  expect game.respond("notes") == "{blank}\nMiss Quill was lost to you for good.\n"
  _ = game.respond("wait")
  rows = game.respond("notes").lines().map(line => line.words().list().join(" "))
  expect rows[3..9] == [
    "trousers ? ? ? - ?",
    "bust ? ? ? !!!!! ?",
    "trifle ? ? ? - ?",
    "pug ? ? ? !! ?",
    "hat ? ? ? (wasp) ?",
    "harp ? ? ? !!! ?",
  ]

  expect type_in(edit game, ["write aunt"])
    .contains("Aunt Lavinia was furious. Unforgiven: bust !!!!!, pug !! (admitted), harp !!!")
}

test "the notes and a fresh sheet recall that a guest wrote to complain of being blamed" {
  var game = game_of(week_where([], :colonel, :bishop))
  morning = type_in(edit game, ["write colonel", "blame bishop hat", "send", "wait"])
  expect morning.contains("From the Bishop:") and morning.contains("I shall never forgive")
  expect type_in(edit game, ["notes"]).contains("The Bishop was lost to you for good.")
  sheet = type_in(edit game, ["write bishop"])
  expect sheet.contains("The Bishop was lost to you for good.") and sheet.contains("his spectacles")
  expect not sheet.contains("Unforgiven")
}

test "the etiquette warns of the last straw, and the notes record it" {
  var game = quiet_game()
  expect type_in(edit game, ["help"])
    .contains("The Duchess can forgive five incidents, but never six.")
  _ = type_in(edit game, ["write duchess", "admit trousers bust trifle pug hat harp", "send"])
  expect type_in(edit game, ["wait", "wait", "wait", "notes"])
    .contains("The Duchess was lost to you")
}

test "reports on two guests come in order, and fill their columns" {
  var game = Game(7)
  expect_asked(edit game, ["about Her Grace", "colonel"])
  for line in ["write bishop", "ask aunt"] { expect game.respond(line).contains("no more today") }
  for guest in Guest.all { expect column(edit game, guest) == "? ? ? ? ? ?" }
  tuesday = game.respond("wait")
  expect tuesday.contains("You have 4 guineas")
  expect comes_before(tuesday, "Mossop, on the Duchess:", "Mossop, on the Colonel:")
  expect column(edit game, :duchess) == "plain plain - - - -"
  expect column(edit game, :colonel) == "knows - plain knows - knows"
  for guest in Guest.all[2..] { expect column(edit game, guest) == "? ? ? ? ? ?" }
  expect type_in(edit game, ["notes"]).contains("\"plain\" is a plain view, and \"knows\" is")
}

fn row(edit game: Game, incident: Incident) -> Text {
  notes = game.respond("notes")
  Guest.all.map(guest => printed.entry_in(notes, guest, incident)).join(" ")
}

test "a report on an incident fills its row, and a later one is listed too" {
  var game = Game(7)
  _ = type_in(edit game, ["ask about the Colonel's regimental trifle", "wait"])
  for incident in copy week_of(game).evening.chain {
    expect row(edit game, incident)
      == if incident == :trifle { "- plain knows - -" } else { "? ? ? ? ?" }
  }

  _ = type_in(edit game, ["wait", "ask trifle", "wait"])
  expect row(edit game, :trifle) == "knows plain knows - -"
  expect game.respond("notes").lines().last_items(8) == [
    "  Tuesday   On the trifle.",
    "            Plain view: colonel",
    "            Knew: bishop",
    "            Didn't know: duchess, aunt, quill",
    "  Thursday  On the trifle.",
    "            Plain view: colonel",
    "            Knew: duchess, bishop",
    "            Didn't know: aunt, quill",
  ]
}

test "a reply replaces a column that a report had filled, but a sheet keeps the plain views" {
  var game = Game(7)
  _ = type_in(edit game, ["ask bishop", "write bishop", "admit orchid trifle", "send", "wait"])
  expect column(edit game, :bishop) == "plain plain knows knows knows -"
  _ = game.respond("wait")
  expect column(edit game, :bishop) == "!!! !!! forgiven !!! !!!!!!! -"
  expect game.respond("write bishop")
    .contains("Mossop reported on Tuesday:\n  Plain view: trousers, train\nOn your conscience")
}

test "a report changes only what a guest didn't know of when they last wrote" {
  var game = Game(7)
  _ = type_in(edit game, ["write bishop", "send", "wait", "wait", "wait"])
  _ = type_in(edit game, ["write bishop", "send", "ask bishop", "wait"])
  expect column(edit game, :bishop) == "!!! !!! !!! !!! - knows"
  _ = game.respond("wait")
  expect column(edit game, :bishop) == "!!!! !!!! !!!! !!!! - !!"
}

test "a note from a guest who has never replied leaves their column alone" {
  var game = game_of(week_where([(:bishop, :pug, :plain)], :colonel, :bishop))
  morning =
    type_in(edit game, ["ask bishop", "wait", "write colonel", "blame bishop hat", "send", "wait"])
  expect morning.contains("From the Bishop:") and column(edit game, :bishop) == "- - - plain - -"
}

test "a fresh sheet has the latest from both kinds of report" {
  var game = Game(7)
  _ = type_in(edit game, ["ask duchess", "wait", "wait", "ask trifle", "wait"])
  expect game.respond("write duchess").lines()[2..7] == [
    "Mossop reported on Tuesday:",
    "  Plain view: trousers, train",
    "  Didn't know: shawl, orchid, harp",
    "Mossop reported on Thursday:",
    "  Knew: trifle",
  ]
}

fn expected_entry(feeling: Feeling) -> Text {
  match feeling {
    _ if feeling.source is none => "-"
    _ if feeling.grudge > 0 => "!".repeat(feeling.grudge)
    Feeling { story: :believed(excuse), .. } => "({excuse.name})"
    else => "forgiven"
  }
}

fn expected_mood(person: Person) -> Text {
  subjects = Set.of(person.has_read.map(sentence => sentence.incident))
  is_blamed = person.rumors.any(rumor => rumor.scapegoat == person.guest)
  is_lost = is_blamed or (person.guest == :duchess and subjects.size >= 6)
  if is_lost { "lost" } else { person.mood().name }
}

table expected_mark(knowledge: Knowledge) -> Str {
  :plain_view => "plain"
  :knows      => "knows"
  :unaware    => "-"
}

// The notes as the player would keep them by hand, a cell at a time. `heard` has each guest who has
// written, as the model had them when their last letter came. Only those in `replied` have said all
// that they know.
data Jottings {
  heard: Map<Guest, Person> = Map(),
  replied: Set<Guest> = Set(),
  cells: Map<(Guest, Incident), Text> = Map(),
  reports: List<Report> = [],
}

fn Jottings.cell(self, guest: Guest, incident: Incident) -> Text {
  @cells.get((guest, incident)) else "?"
}

fn Jottings.record_morning(edit self, deliveries: [Delivery], model: Model) {
  for delivery in deliveries {
    person = model.people[Int(delivery.sender)]
    @heard[person.guest] = person
    if delivery.reaction is not none { @replied.add(person.guest) }
    if not @replied.has(person.guest) { continue }
    for incident, feeling in person.feelings {
      @cells[(person.guest, incident)] = expected_entry(feeling)
    }
  }

  for report in model.reports.filter(each_one => each_one.day == model.day) {
    @reports.push(Report {
      ..report,
      findings: report.findings.sorted_by(finding => Int(finding.knowledge)),
    })

    for finding in report.findings {
      if @cell(finding.guest, finding.incident) is "?" | "-" {
        @cells[(finding.guest, finding.incident)] = expected_mark(finding.knowledge)
      }
    }
  }
}

fn Jottings.reminder(self, guest: Guest) -> Map<Incident, (Day, Knowledge)> {
  var latest = Map<Incident, (Day, Knowledge)>()
  for report in @reports {
    for finding in report.findings.filter(each_one => each_one.guest == guest) {
      if finding.knowledge == :plain_view or not @replied.has(guest) {
        latest[finding.incident] = (report.day, finding.knowledge)
      }
    }
  }

  latest
}

fn expect_notes(edit game: Game, jottings: Jottings) {
  notes = game.respond("notes")
  expect printed.listed_reports(notes) == jottings.reports
  for guest in Guest.all {
    mood = jottings.heard.get(guest).map(person => expected_mood(person))
    expect printed.mood_in(notes, guest) == mood
    for incident in week_of(game).evening.chain {
      expect printed.entry_in(notes, guest, incident) == jottings.cell(guest, incident)
    }

    sheet = game.respond("write {guest.name}")
    if sheet.starts_with("You take a fresh sheet") {
      expect printed.mood_in(sheet, guest) == mood
      expect jottings.replied.has(guest) or not sheet.contains("Unforgiven")
      expect printed.reported_in(sheet, guest) == jottings.reminder(guest)
      _ = game.respond("burn")
    }
  }
}

fn check_notes(seed: Int, plan: Plan) {
  var jottings = Jottings {}
  _ = type_week(Game(seed), plan, (edit sitting, event) => {
    if event is :morning(_, deliveries) {
      jottings.record_morning(deliveries, sitting.model)
    } else {
      expect_notes(edit sitting.game, jottings)
    }
  })
}

test "the notes show each guest as their last letter and later reports left them" (
  seed: Int,
  recipe: List<Letter>,
) {
  set_time_limit(120s)
  for plan in plans_for(seed, recipe) { check_notes(seed, plan) }
}

test "the notes are true in a hundred busy weeks" {
  set_time_limit(120s)
  does_ask = each(false, true)
  for seed in 0..100 { check_notes(seed, plan_for(seed, busy_week(seed), does_ask)) }
}
