// What it costs to be caught out, as the notes and the replies show it.
import ./game { Game }
import ./guests { Guest }
import ./incidents { Incident }
import ./printed
import ./typing { spend_day }

// What the notes give the incident, with a number in place of a row of marks.
fn points_in_notes(edit game: Game, guest: Guest, incident: Incident) -> Text {
  entry = printed.entry_in(game.respond("notes"), guest, incident)
  if entry.starts_with("!") { "{entry.size}" } else { entry }
}

// Writes daily to a guest who answers in a day. Returns what each morning's notes give the
// incident, with a * if that morning's reply lists it as left out.
fn follow(edit game: Game, reader: Guest, incident: Incident, letters_by_day: [Text]) -> Text {
  var mornings = List<Text>()
  for letter in letters_by_day {
    [reply] = printed.post_in(spend_day(edit game, reader, letter)) else panic("one reply was due")
    points = points_in_notes(edit game, reader, incident)
    mornings.push(if printed.omissions_in(reply).has(incident) { "{points}*" } else { points })
  }

  mornings.join(" ")
}

test "contradicting an excuse does worse than keeping to it" {
  (second_plea, points) = each(("", "5 3"), ("plead love orchid\n", "5 6"))
  var game = Game(7)
  tuesday = "plead wasp orchid\n{second_plea}admit orchid"
  expect follow(edit game, :colonel, :orchid, ["admit orchid", tuesday]) == points
}

test "an exposure gives back all that a favorite excuse took off" {
  var game = Game(7)
  expect follow(edit game, :colonel, :orchid, ["plead wound orchid\nplead love orchid"]) == "9"
}

test "amends still count after an exposure" {
  var game = Game(7)
  monday = "plead wasp orchid\nadmit orchid\namends orchid"
  expect follow(edit game, :colonel, :orchid, [monday, "plead love orchid"]) == "1 6"
}

test "an admission that took nothing off gives nothing back" {
  var game = Game(7)
  monday = "plead wasp trousers\nadmit trousers"
  expect follow(edit game, :colonel, :trousers, [monday, "plead love trousers"]) == "(wasp) 3"
}

test "an excuse that's seen through undoes an earlier admission" {
  var game = Game(7)
  expect follow(edit game, :colonel, :trifle, ["", "admit trifle", "plead wasp trifle"]) == "5* 3 6"
}

test "an exposure at a meeting undoes the excuse and the admission" {
  var game = Game(7)
  expect follow(edit game, :colonel, :train, ["plead wasp train\nadmit train"]) == "3"
  for _ in 0..2 { _ = game.respond("wait") }
  expect points_in_notes(edit game, :colonel, :train) == "8"
}

test "a lie that Miss Quill sees through doesn't win evening 557" {
  (plea, points) = each(("", "3* 4* 2"), ("plead a wasp for the trousers\n", "4 5* 3"))
  var game = Game(557)
  expect follow(edit game, :quill, :trousers, ["{plea}admit bust pug hat", "", "admit trousers"])
    == points
  _ = spend_day(edit game, :duchess, "admit pug hat")
  _ = game.respond("wait")
  expect spend_day(edit game, :aunt, "admit trousers").contains("NOT INVITED")
}

test "an exposed excuse doesn't cover the letters that follow it" {
  (plea, points) = each(("", "5* 6* 4"), ("\nplead wasp trifle", "6 7* 5"))
  var game = Game(7)
  expect follow(edit game, :colonel, :trifle, [
    "admit trousers shawl{plea}",
    "admit harp\namends harp",
    "admit trifle",
  ]) == points
}

test "an exposure at a meeting counts the letters that the excuse had covered" {
  (monday, points) = each(("", "3* 4* 5* 3"), ("plead wound trousers", "(wound) (wound) 6 4"))
  var game = Game(7)
  expect follow(edit game, :colonel, :trousers, [
    monday,
    "admit shawl",
    "admit harp",
    "admit trousers",
  ]) == points
}

test "no letter counts from the first that admits, blames or makes amends" {
  (sentence, points) = each(("admit", "3 3"), ("blame bishop", "2 2"), ("amends", "3 3"))
  var game = Game(7)
  expect follow(edit game, :colonel, :trifle, ["plead wasp trifle\n{sentence} trifle", ""])
    == points
}

test "another excuse after an exposure counts, but isn't listed as left out" {
  var game = Game(7)
  expect follow(edit game, :colonel, :trifle, ["plead wasp trifle", "plead love trifle", ""])
    == "6 7 8*"
}
