// Helpers for typing into a game, in tests that spell out their own lines.
import ./game { Game, week_of }
import ./guests { Guest }
import ./printed

// Types each line, and returns the answer to the last, unwrapped.
pub fn type_in(edit game: Game, lines: [Text]) -> Text {
  var answer = ""
  for line in lines { answer = game.respond(line) }
  answer.replace("\n", " ")
}

// Types a line that has to change nothing, and returns the answer.
pub fn refuse(edit game: Game, line: Str) -> Text {
  unchanged = copy game
  answer = type_in(edit game, [line])
  expect game == unchanged
  answer
}

pub fn expect_asked(edit game: Game, topics: [Text]) {
  for topic in topics {
    expect game.respond("ask {topic}").starts_with("Mossop takes")
  }
}

// Sends a letter with a command on each line, and waits. Returns the next morning's page.
pub fn spend_day(edit game: Game, reader: Guest, letter: Str) -> Text {
  _ = game.respond("write {reader.name}")
  for line in letter.lines() { expect game.respond(line).starts_with("  \"") }
  expect game.respond("send").contains("Your man runs round with it.")
  game.respond("wait")
}

// What the table in the notes has for one guest.
pub fn column(edit game: Game, guest: Guest) -> Text {
  notes = game.respond("notes")
  week_of(game).evening.chain.map(incident => printed.entry_in(notes, guest, incident)).join(" ")
}

// All that the program prints in a week without letters.
pub fn silent_week(seed: Int) -> Text {
  var game = Game(seed), printout = "{game.opening()}\n"
  for _ in 0..6 { printout.add("\n{game.respond("wait")}\n") }
  printout
}
