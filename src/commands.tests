import ./fixtures { letter_of }

test "commands may be terse, or in something like English" {
  expect parse("write aunt") == :write(:aunt)
  expect parse("  Write a letter to Aunt Lavinia.") == :write(:aunt)
  expect parse("I confess to the trousers, the pug and the hat")
    == :add(letter_of([(:trousers, :admit), (:pug, :admit), (:hat, :admit)]))
  expect parse("plead an old wound for my trousers")
    == :add(letter_of([(:trousers, :excuse(:wound))]))
  expect parse("blame Miss Quill for the Colonel's trifle")
    == :add(letter_of([(:trifle, :blame(:quill))]))
  expect parse("offer amends for the harp") == :add(letter_of([(:harp, :amends)]))
  expect parse("post the letter") == :plain(:send)
}

test "Aunt Lavinia's shawl is a shawl, and not Aunt Lavinia" {
  expect parse("admit Aunt Lavinia's shawl") == :add(letter_of([(:shawl, :admit)]))
  expect parse("blame the trousers on Aunt Lavinia's pug") fails :usage(_)
}

test "nothing is guessed" {
  expect parse("admit trousers and triffle") fails :unknown_word("triffle")
  expect parse("grovel") fails :unknown_word("grovel")
  expect parse("\u{1b}c") fails :unknown_word("\u{fffd}c")
  line = each(
    "admit",
    "admit bishop",
    "excuse hat",
    "excuse hat wasp love",
    "blame hat",
    "write",
    "write aunt hat",
    "send aunt",
  )
  expect parse(line) fails :usage(_)
}

test "every sentence can be typed" (sentence: Sentence) {
  words = match sentence.gesture {
    :admit => "admit"
    :excuse(excuse) => "excuse {excuse.name}"
    :blame(guest) => "blame {guest.name}"
    :amends => "amends"
  }

  expect parse("{words} {sentence.incident.name}") == :add([sentence])
}

// Each way to name an incident, with and without its owner's title.
fn names_for(incident: Incident) -> List<Text> {
  var owners: List<Text> = ["the", "my", "your"]
  if incident.owner is some(owner) { owners.extend(["{owner.title}'s", "{owner.title}’s"]) }
  owners.map(whose => "{whose} {incident.name}")
}

test "a command may name things as the game does, and an owner is never taken for a scapegoat" {
  incident = each(Incident.all)
  thing = each(names_for(incident))
  expect parse("admit {thing}") == :add(letter_of([(incident, :admit)]))
  expect parse("offer amends for {thing}") == :add(letter_of([(incident, :amends)]))
  expect parse("blame the trousers on {thing}") fails :usage(_)
  for excuse in Excuse.all {
    expect parse("plead {excuse.title} for {thing}")
      == :add(letter_of([(incident, :excuse(excuse))]))
  }

  for guest in Guest.all {
    blame = Command.add(letter_of([(incident, :blame(guest))]))
    expect parse("blame {guest.title} for {thing}") == blame
    expect parse("blame {thing} on {guest.title}") == blame
  }
}

test "a possessive that owns no incident is never ignored" {
  command = each(
    Action.all.map(action => "{action.name}")
      + ["write aunt", "admit hat", "excuse hat wasp", "blame aunt hat", "amends hat"]
  )

  _ = parse(command)
  owners = Guest.all.map(guest => "{guest.title}")
    + Incident.all.map(incident => "the {incident.name}")
    + ["nobody"]
  for owner in owners {
    for rest in ["", " letter"] { expect parse("{command} {owner}'s{rest}") fails _ }
  }
}

test "a word is called unknown only if it was typed, and no command has it" {
  known = Action.all.map(action => "{action.name}")
    + Guest.all.map(guest => "{guest.name}")
    + Incident.all.map(incident => "{incident.name}")
    + Excuse.all.map(excuse => "{excuse.name}")
    + "write admit confess excuse plead blame amends post next sleep exit lavinia".words()
      .map(word => "{word}")
  first = each(known + ["grovel"])
  for second in known + ["grovel", ""] {
    line = "{first} {second}"
    _ = parse(line) catch e {
      if e is :unknown_word(word) { expect word == "grovel" and line.contains(word) }
      continue
    }
  }
}
