// Asking, as the player types it. What the notes make of a report is in notebook.tests.
import ./fixtures { busy_week }
import ./game { Game, week_of }
import ./printed { comes_before, line_for }
import ./sittings { plan_for, type_week }
import ./typing { expect_asked, refuse, type_in }

test "an enquiry may name Mossop, and end in a question mark" {
  line = each("ask Mossop about the Duchess", "ask about duchess?", "ask Mossop about the Duchess?")
  var game = Game(7), twin = Game(7)
  expect game.respond(line) == twin.respond("ask about the Duchess") and game == twin
  _ = game.respond("write colonel")
  expect refuse(edit game, "ask Mossop").starts_with("The correct form is: ask about")
  expect refuse(edit game, "ask about Mossop").starts_with("\"mossop\" is not in your")
  expect refuse(edit game, "send?").starts_with("\"send?\" is not in your")
}

test "an enquiry puts a blank sheet away" {
  var game = Game(7)
  expect type_in(edit game, ["write aunt", "ask aunt", "send"]).contains("no letter in hand")
}

test "enquiries and amends come out of one purse" {
  var game = Game(7)
  expect_asked(edit game, ["duchess", "colonel"])
  _ = game.respond("wait")
  expect_asked(edit game, ["bishop", "aunt"])
  expect type_in(edit game, ["wait", "ask quill"]).contains("You have 1 guinea,")
  expect type_in(edit game, ["write colonel", "amends trifle"]).starts_with("  \"")
  expect type_in(edit game, ["amends harp"]).contains("haven't the guineas")
  expect type_in(edit game, ["send", "wait"])
    .contains("0 guineas, and your man has 2 trips left today. The next enquiry costs a guinea.")
  expect game.respond("ask harp").contains("haven't the guineas")
  expect week_of(game).trips_left() == 2
}

test "the free enquiries need no guinea, and a report follows the post" {
  var game = Game(7)
  expect type_in(edit game, ["write colonel", "amends trousers trifle shawl harp", "send"])
    .contains("You have 0 guineas")
  expect_asked(edit game, ["colonel"])
  expect comes_before(game.respond("wait"), "From the Colonel:", "Mossop, on the Colonel:")
  expect_asked(edit game, ["duchess"])
  expect game.respond("ask aunt").contains("haven't the guineas")
}

test "a refused enquiry isn't counted" {
  var game = Game(7)
  for line in ["ask", "ask wasp", "ask colonel bishop", "ask the Colonel about the trifle"] {
    expect game.respond(line).starts_with("The correct form is: ask about")
  }

  expect game.respond("ask about the pug").starts_with("Nothing happened to any pug.")
  expect game.respond("ask about the butler").starts_with("\"butler\" is not in your")
  expect type_in(edit game, ["write colonel", "admit trifle", "ask duchess"])
    .contains("still on the desk")
  expect type_in(edit game, ["burn", "ask duchess"])
    .contains("1 trip left today. The next enquiry is free.")
  expect game.respond("ask duchess").contains("asked that already")
  expect week_of(game).trips_left() == 1 and week_of(game).enquiry_cost() == 0
  for _ in 0..5 { _ = game.respond("wait") }
  expect game.respond("ask colonel").contains("too late for enquiries")
}

// Waits for the twin's morning, and compares it with this one.
fn expect_same_post(morning: Str, edit twin: Game) {
  twin_morning = twin.respond("wait")
  expect printed.post_in(morning) == printed.post_in(twin_morning)
  if twin.is_finished() { expect morning == twin_morning }
}

test "three enquiries change no word of the post, or of Sunday" {
  var game = Game(7)
  _ = type_in(edit game, ["write colonel", "admit trifle", "send"])
  var twin = copy game
  for topic in ["duchess", "trousers", "colonel"] {
    expect_asked(edit game, [topic])
    for _ in 0..2 { expect_same_post(game.respond("wait"), edit twin) }
  }

  expect game.is_finished()
}

// The twin sends whatever letters the enquiries leave trips and guineas for.
test "the same letters bring the same post and verdict, with or without enquiries" (seed: Int) {
  set_time_limit(120s)
  var twin = Game(seed)
  plan = plan_for(seed, busy_week(seed), does_ask: true)
  _ = type_week(Game(seed), plan, (edit _, event) => match event {
    :ready_to_write | :refused => {}
    :sent(reader, sentences) => {
      _ = type_in(edit twin, ["write {reader.name}"] + sentences.map(line_for) + ["send"])
    }
    :morning(page, _) => expect_same_post(page, edit twin)
  })
}
