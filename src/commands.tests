import ./fixtures { letter_of }
import ./printed

test "commands may be terse, or in something like English" {
  expect parse("write aunt") == :write(:aunt)
  expect parse("  Write a letter to Aunt Lavinia.") == :write(:aunt)
  expect parse("I confess to the trousers, the pug and the hat")
    == :add(letter_of([(:trousers, :admit), (:pug, :admit), (:hat, :admit)]))
  expect parse("plead an old wound for my trousers")
    == :add(letter_of([(:trousers, :excuse(:wound))]))
  expect parse("blame Miss Quill for the Colonel's trifle")
    == :add(letter_of([(:trifle, :blame(:quill))]))
  expect parse("offer amends for the harp") == :add(letter_of([(:harp, :amends)]))
  expect parse("post the letter") == :act(:send)
}

test "Aunt Lavinia's shawl is a shawl, and not Aunt Lavinia" {
  expect parse("admit Aunt Lavinia's shawl") == :add(letter_of([(:shawl, :admit)]))
  expect parse("blame the trousers on Aunt Lavinia's pug") fails :usage(_)
}

test "nothing is guessed" {
  expect parse("admit trousers and triffle") fails :unknown_word("triffle")
  expect parse("grovel") fails :unknown_word("grovel")
  expect parse("\u{1b}c") fails :unknown_word("\u{fffd}c")
  line = each(
    "admit",
    "admit bishop",
    "excuse hat",
    "excuse hat wasp love",
    "blame hat",
    "write",
    "write aunt hat",
    "send aunt",
  )
  expect parse(line) fails :usage(_)
}

test "every sentence can be typed, with its nouns in either order" (sentence: Sentence) {
  line = printed.line_for(sentence)
  (verb, some(nouns)) = line.cut(' ') else panic("it names an incident")
  expect parse(line) == :add([sentence])
  expect parse("{verb} {nouns.words().list().reversed().join(" ")}") == :add([sentence])
}

const small_words: List<Text> =
  "i a an the my your to for and with on of about it make offer letter old miss".words()
    .map(word => "{word}")

// What the line does that can't be undone, if anything.
fn final_action(line: Str) -> Action? {
  command = parse(line) catch _ { return none }
  :act(action) = command else return none
  if action is :send | :burn | :wait | :quit { action } else { none }
}

// The only ways to ask for those.
fn asked_for(words: [Text]) -> Action? {
  from_verb = if words.first() == "i" { words[1..] } else { words }
  verb = try from_verb.first()
  rest = from_verb[1..]
  if not rest.all(word => small_words.has(word)) { return none }
  match verb {
    "send" => :send
    "post" if rest.has("it") or rest.has("letter") => :send
    "burn" => :burn
    "wait" | "sleep" => :wait
    "quit" | "exit" if rest.is_empty() => :quit
    else => none
  }
}

test "a line sends, burns, waits or quits just when it plainly asks to" {
  set_time_limit(120s)
  verb = each("send", "post", "burn", "wait", "sleep", "next", "quit", "exit", "read", "")
  others = small_words + ["", "aunt", "bishop's", "hat", "send"]
  for first in others {
    for second in others {
      for third in ["", "i", "it", "the"] {
        for at in 0..=3 {
          var words: List<Text> = [first, second, third]
          words.insert(at, verb)
          words.retain(word => not word.is_empty())
          expect final_action(words.join(" ")) == asked_for(words)
          expect final_action("{words.join(", ").upper_ascii()}.") == asked_for(words)
        }
      }
    }
  }
}

test "a command that loses nothing may still have small words around it" {
  action = each(Action.all.filter(each_one => each_one is not :send | :burn | :wait | :quit))
  for word in small_words { expect parse("{word} {action.name} {word}") == :act(action) }
}

// The names that the first page gives, besides each guest's title and each incident's own.
table other_titles(guest: Guest) -> List<Text> {
  :duchess => ["Her Grace", "the Duchess of Wexcombe"]
  :colonel => ["Colonel Thrupp", "Thrupp"]
  :aunt    => ["Aunt", "Lavinia"]
  :quill   => ["Quill"]
  :bishop  => []
}

table other_names(incident: Incident) -> List<Text> {
  :bust   => ["marble bust"]
  :trifle => ["regimental trifle"]
  :shawl  => ["Kashmir shawl"]
  else    => []
}

fn titles(guest: Guest) -> List<Text> { other_titles(guest) + ["{guest.title}"] }
fn bare_names(incident: Incident) -> List<Text> { other_names(incident) + ["{incident.name}"] }

fn possessives(incident: Incident) -> List<Text> {
  owner = incident.owner else return []
  titles(owner).flat_map(title => ["{title}'s", "{title}’s"])
}

// Each way to name an incident, with and without its owner's title.
fn names_for(incident: Incident) -> List<Text> {
  owners = possessives(incident) + ["the", "my", "your"]
  owners.flat_map(whose => bare_names(incident).map(name => "{whose} {name}"))
}

test "a command may name things as the game does, and an owner is never taken for a scapegoat" {
  incident = each(Incident.all)
  thing = each(names_for(incident))
  expect parse("admit {thing}") == :add(letter_of([(incident, :admit)]))
  expect parse("ADMIT {thing.upper_ascii()}.") == :add(letter_of([(incident, :admit)]))
  expect parse("offer amends for {thing}") == :add(letter_of([(incident, :amends)]))
  expect parse("blame the trousers on {thing}") fails :usage(_)
  for excuse in Excuse.all {
    expect parse("plead {excuse.title} for {thing}")
      == :add(letter_of([(incident, :excuse(excuse))]))
  }

  expect parse("plead a hopeless love for {thing}") == :add(letter_of([(incident, :excuse(:love))]))
  for guest in Guest.all {
    blame = Command.add(letter_of([(incident, :blame(guest))]))
    for title in titles(guest) {
      expect parse("blame {title} for {thing}") == blame
      expect parse("blame {title},{thing}") == blame
      expect parse("blame {thing} on {title}") == blame
    }
  }
}

test "a letter may be begun with any of a guest's titles" {
  guest = each(Guest.all)
  title = each(titles(guest))
  expect parse("write to {title}") == :write(guest)
  expect parse("WRITE...  ...{title.upper_ascii().replace(" ", " \t")}.") == :write(guest)
}

test "an enquiry takes every name that a letter does" {
  verb = each("ask", "ask about")
  for guest in Guest.all {
    for title in titles(guest) { expect parse("{verb} {title}") == :ask(:guest(guest)) }
  }

  for incident in Incident.all {
    for thing in names_for(incident) { expect parse("{verb} {thing}") == :ask(:incident(incident)) }
  }
}

test "an enquiry takes one guest or one incident, and nothing else" {
  rest = each(
    "",
    "wasp",
    "hat wasp",
    "aunt love",
    "hat pug",
    "aunt quill",
    "aunt hat",
    "guests",
    "aunt and ask quill",
  )
  expect parse("ask about {rest}") fails :usage(_)
}

test "part of a long name, or one that's broken up or misapplied, is still refused" {
  line = each(
    "write her",
    "write grace",
    "write your grace",
    "write her, grace",
    "write her old grace",
    "write wexcombe",
    "write duchess wexcombe",
    "write colonel of wexcombe",
    "write bishop thrupp",
    "admit her train",
    "admit her graceful's train",
    "admit marble hat",
    "admit bust marble",
    "admit marble marble bust",
    "admit marble Duchess's bust",
    "admit the Duchess's marble, bust",
    "admit regimental punch",
    "admit Aunt Lavinia's Kashmir pug",
    "blame Aunt Laviniaa's pug",
    "plead a hopeless wasp for the hat",
    "plead the Bishop's wasp hat",
  )

  expect parse(line) fails _
}

test "an unknown word between an owner and their incident is the one that's quoted" {
  incident = each(Incident.all.filter(each_one => each_one.owner is not none))
  whose = each(possessives(incident))
  for name in bare_names(incident) {
    for stray in ["best", "old best", "best blue"] {
      expect parse("admit {whose} {stray} {name}") fails :unknown_word("best")
    }

    expect parse("admit {whose} maid's {name}") fails :unknown_word("maid's")
  }

  for name in other_names(incident) {
    expect parse("admit {whose} {name.replace(" ", " best ")}") fails :unknown_word("best")
  }
}

test "a possessive that owns no incident is never ignored" {
  command = each(terse_commands)
  _ = parse(command)
  owners =
    Guest.all.flat_map(titles) + Incident.all.map(incident => "the {incident.name}") + ["nobody"]
  for owner in owners {
    for rest in ["", " letter"] { expect parse("{command} {owner}'s{rest}") fails _ }
  }
}

test "a word is called unknown only if it was typed, and no command has it" {
  known = Action.all.map(action => "{action.name}")
    + Guest.all.map(guest => "{guest.name}")
    + Incident.all.map(incident => "{incident.name}")
    + Excuse.all.map(excuse => "{excuse.name}")
    + "write admit confess excuse plead blame amends ask post sleep exit lavinia thrupp".words()
      .map(word => "{word}")
  first = each(known + ["grovel"])
  for second in known + ["grovel", ""] {
    line = "{first} {second}"
    _ = parse(line) catch e {
      if e is :unknown_word(word) { expect word == "grovel" and line.contains(word) }
      continue
    }
  }
}

type Reading = taken(Command) | refused(Mistake)

fn reading(line: Str) -> Reading {
  :taken(parse(line) catch e { return :refused(e) })
}

fn word_called_unknown(line: Str) -> Text? {
  if reading(line) is :refused(:unknown_word(word)) { word } else { none }
}

const all_possessives: List<Text> = Set.of(Incident.all.flat_map(possessives)).keys()

// Each command, in as few words as it takes.
const terse_commands: List<Text> = Action.all.map(action => "{action.name}")
  + ["write aunt", "admit hat", "excuse hat wasp", "blame aunt hat", "amends hat", "ask aunt"]

test "wherever a guest's possessive stands, only a misspelled word is called unknown" {
  command = each(terse_commands).words().map(word => "{word}")
  for whose in all_possessives + ["Bishop's Bishop's", "Her Grace's and Thrupp's,"] {
    for at in 0..=command.size {
      var words = copy command
      words.insert(at, whose)
      expect word_called_unknown(words.join(" ")) is none

      // A command of one word, or a line that doesn't begin with its verb, is refused unread.
      if command.size == 1 or at == 0 { continue }
      for slip in 0..words.size {
        if slip == at { continue }
        var misspelled = copy words
        misspelled[slip].add("x")
        expect word_called_unknown(misspelled.join(" ")) == misspelled[slip]
      }
    }
  }
}

test "a possessive is taken just if it names the owner of the incident that follows" {
  set_time_limit(120s)
  verb = each("admit", "plead love for", "blame Quill for", "amends for", "admit hat and", "ask")
  strangers = Incident.all.flat_map(bare_names)
    + ["butler", "Grace", "Wexcombe", "Miss", "Laviniaa", "Mossop", "wasp", "Bishop's", ""]
  for whose in all_possessives + strangers.flat_map(name => ["{name}'s", "{name}’s"]) {
    for incident in Incident.all {
      for name in bare_names(incident) {
        for gap in [" ", " old ", " the "] {
          line = "{verb} {whose}{gap}{name}"
          if possessives(incident).has(whose) {
            expect parse(line) == parse("{verb} {name}")
          } else {
            expect parse(line) fails _
          }
        }

        for gap in [" and ", " and the ", " old and ", ",", ", the ", " old, "] {
          expect parse("{verb} {whose}{gap}{name}") fails _
        }
      }
    }
  }
}

test "a misspelled incident is the word that's quoted, after any name of its owner" {
  incident = each(Incident.all.filter(each_one => each_one.owner is not none))
  for whose in possessives(incident) {
    for name in bare_names(incident) {
      expect word_called_unknown("admit {whose} {name}x") == "{incident.name}x"
    }
  }
}

test "Mossop after the verb, and a question mark at the end, change no enquiry" {
  verb = each("ask", "I ask", "ASK.", "offer to ask")
  topics = Guest.all.flat_map(titles)
    + Incident.all.flat_map(names_for)
    + all_possessives
    + ["", "wasp", "aunt, hat", "the butler", "Aunt Laviniaa", "Mossop"]
  for rest in topics.map(topic => " about {topic}") + ["", " aunt", ", hat"] {
    for servant in ["", " Mossop"] {
      for ending in ["", "?", " ?", "? \t"] {
        expect reading("{verb}{servant}{rest}{ending}") == reading("ask{rest}")
      }
    }
  }
}

test "Mossop and a question mark are refused anywhere else" {
  command = each(terse_commands + ["ask about the hat"]).words().map(word => "{word}")
  is_enquiry = command[0] == "ask"
  for at in 0..=command.size {
    (head, tail) = (command[..at].join(" "), command[at..].join(" "))
    expect (reading("{head} Mossop {tail}") is :taken(_)) == (is_enquiry and at == 1)
    expect (reading("{head}? {tail}") is :taken(_)) == (is_enquiry and tail.is_empty())
    expect parse("{head} Mossop Mossop {tail}") fails _
  }

  expect parse("ask aunt??") fails :unknown_word("aunt??")
  expect parse("admit hat?") fails :unknown_word("hat?")
}

// Whole names, parts of them and nonsense, with what might be stuck to either end.
const fragments: List<Text> = [
  "Her Grace",
  "Duchess of Wexcombe",
  "Colonel Thrupp",
  "Aunt Lavinia",
  "marble bust",
  "Kashmir shawl",
  "hopeless love",
  "her",
  "Grace",
  "Aunt",
  "Lavinia",
  "Thrupp",
  "Kashmir",
  "plead",
  "the",
  "hat",
  "shawl",
  "best",
]

const prefixes: List<Text> = ["", "g", "."]
const suffixes: List<Text> = ["", "'s", "’s", "s’", "x", ".", ",", "\u{7}"]

fn expect_quotes_what_was_typed(line: Str) {
  typed = line.lower_ascii().replace(",", " ").replace("\u{7}", "\u{fffd}")
  _ = parse(line) catch e {
    if e is :unknown_word(word) {
      expect typed.words().any(each_one => each_one.trim_chars(".") == word)
    }

    return
  }
}

test "a word that's quoted as unknown was typed, whatever is stuck to a name" {
  spellings = fragments.flat_map(fragment => {
    prefixes.flat_map(prefix => suffixes.map(suffix => "{prefix}{fragment}{suffix}"))
  })

  verb = each("", "admit")
  for first in spellings {
    for second in spellings { expect_quotes_what_was_typed("{verb} {first} {second}") }
  }
}

test "a word that's quoted as unknown was typed, in longer lines" (picks: List<(u8, u8)>) {
  words = picks.map(((fragment, suffix)) => {
    fragments[Int(fragment) % fragments.size] + suffixes[Int(suffix) % suffixes.size]
  })

  expect_quotes_what_was_typed("admit {words.join(" ")}")
}
