// Reads what the player types. After the verb, the order of the words doesn't matter, so
// "blame bishop pug" and "I blame the Bishop for the pug" are the same command.
import printf
import ./enquiries { Topic }
import ./guests { Guest }
import ./incidents { Incident }
import ./letters { Excuse, Gesture, Sentence }

pub type Command = write(Guest) | add(List<Sentence>) | ask(Topic) | act(Action)

// The commands that are a single word.
pub type Action = undo | read | send | burn | wait | story | guests | diary | notes | help | quit

pub type Mistake = unknown_word(Text) | misplaced_word | misplaced_owner | usage(Text)

data Nouns { guests: List<Guest> = [], incidents: List<Incident> = [], excuses: List<Excuse> = [] }

const filler: List<Text> = [
  "i", "a", "an", "the", "my", "your", "to", "for", "and", "with", "on", "of", "about", "it",
  "make", "offer", "letter", "old", "miss",
]

table usual_word(word: Str) -> Str {
  "confess" => "admit"
  "plead"   => "excuse"
  "post"    => "send"
  "sleep"   => "wait"
  "exit"    => "quit"
  "lavinia" => "aunt"
  "thrupp"  => "colonel"
  else      => word
}

// The names of several words that the game prints, and the word that each stands for.
const long_names: List<(Text, Text)> = [
  ("her grace", "duchess"),
  ("duchess of wexcombe", "duchess"),
  ("colonel thrupp", "colonel"),
  ("aunt lavinia", "aunt"),
  ("marble bust", "bust"),
  ("regimental trifle", "trifle"),
  ("kashmir shawl", "shawl"),
  ("hopeless love", "love"),
]

// Returns the first word, and what follows it. A long name has to be one word, or half of its
// possessive would be left behind. Of a misspelled one, the refusal quotes what was typed.
fn first_word(phrase: Str) -> (Text, Str?) {
  text = phrase.trim_start_chars(".")
  for (name, short) in long_names {
    (stuck, rest) = (text.strip_prefix(name) else continue).cut(' ')
    ending = stuck.trim_end_chars(".")
    if ending is "" | "'s" | "’s" { return ("{short}{ending}", rest) }

    (_, some(last)) = text[..name.size + ending.size].cut_last(' ') else panic("it has a space")
    fail unexpected(last)
  }

  (word, rest) = text.cut(' ')
  (word.trim_end_chars("."), rest)
}

fn is_filler(word: Str) -> Bool { word is "" | "," or filler.has(word) }

// Only an enquiry may end in one.
fn without_question_mark(spelled: Str) -> Str {
  question = spelled.strip_suffix("?") else return spelled
  words = question.words().map(word => word.trim_chars("."))
  is_enquiry = words.first_where(word => not is_filler(word)) == "ask"
  if is_enquiry and not question.ends_with("?") { question } else { spelled }
}

// Every word of the line, and a "," for each comma.
fn words_in(line: Str) -> List<Text> {
  spelled = line.lower_ascii().replace(",", " , ").words().list().join(" ")
  var words = List<Text>(), unread: Str? = without_question_mark(spelled)
  while unread is some(text) {
    (word, rest) = first_word(text)
    unread = rest
    if not word.is_empty() { words.push(word) }
  }

  words
}

fn keywords(typed: [Text]) -> List<Text> {
  var words = List<Text>(), owner: Guest? = none
  for at, word in typed {
    if word is "and" | "," { owner = none }
    if is_filler(word) { continue }
    if word == "mossop" and words == ["ask"] and typed[at - 1] == "ask" { continue }

    // An incident's owner, as in "the Colonel's trifle", adds nothing.
    if owner is not none and Incident.from_name(word)?.owner == owner { _ = words.pop() }
    owner = possessor(word)
    words.push(usual_word(word))
  }

  words
}

// The guest whose possessive this is.
fn possessor(word: Str) -> Guest? {
  name = word.strip_suffix("'s") else word.strip_suffix("’s")
  Guest.from_name(usual_word(try name))
}

fn is_known(word: Str) -> Bool {
  is_verb = Action.from_name(word) is not none or usage_of(word) is not none
  is_noun = Guest.from_name(word) is not none
    or Incident.from_name(word) is not none
    or Excuse.from_name(word) is not none
  is_verb or is_noun or possessor(word) is not none
}

// What's wrong with a word that has no meaning where it stands.
fn unexpected(word: Str) -> Mistake {
  if is_known(word) { :misplaced_word } else { :unknown_word(printf.replace_control_chars(word)) }
}

// Whether the word begins the long name of something of theirs, as "Kashmir" does.
fn begins_thing_of(owner: Guest, word: Str) -> Bool {
  long_names.any(((name, short)) => {
    name.cut(' ').0 == word and Incident.from_name(short)?.owner == owner
  })
}

// An owner who is still here is refused last, since a slip may have parted them from their
// incident.
fn nouns_in(words: [Text]) -> Nouns {
  var nouns = Nouns {}, has_owner = false
  for at, word in words {
    if Guest.from_name(word) is some(guest) {
      nouns.guests.push_unique(guest)
    } else if Incident.from_name(word) is some(incident) {
      nouns.incidents.push_unique(incident)
    } else if possessor(word) is some(owner) {
      has_owner = true

      // In "Lavinia's Kashmir best shawl", it's "best" that is at fault.
      [first, second, ..] = words[at + 1..] else continue
      if begins_thing_of(owner, first) and not is_known(second) { fail unexpected(second) }
    } else {
      nouns.excuses.push_unique(Excuse.from_name(word) else fail unexpected(word))
    }
  }

  if has_owner { fail Mistake.misplaced_owner }
  nouns
}

fn about_each(incidents: [Incident], gesture: Gesture, usage: Str) -> Command {
  if incidents.is_empty() { fail Mistake.usage(usage) }
  :add(incidents.map(incident => Sentence { incident, gesture }))
}

fn topic_in(words: [Text], usage: Str) -> Topic {
  nouns = nouns_in(words) catch :misplaced_word | :misplaced_owner { fail Mistake.usage(usage) }
  match (nouns.guests[..], nouns.incidents[..], nouns.excuses[..]) {
    ([guest], [], []) => :guest(guest)
    ([], [incident], []) => :incident(incident)
    else => fail Mistake.usage(usage)
  }
}

// What can't be undone has to be plainly asked for, as "the post" and "quit the letter" aren't.
fn check_is_deliberate(action: Action, typed: [Text]) {
  words = typed.filter(word => word != ",")
  at = if words[0] == "i" { 1 } else { 0 }
  if usual_word(words[at]) != action.name { fail Mistake.misplaced_word }

  rest = words[at + 1..]
  lacks_object = words[at] == "post" and not rest.any(word => word is "it" | "letter")
  if lacks_object or (action == :quit and not rest.is_empty()) { fail Mistake.usage(action.name) }
}

pub fn parse(line: Str) -> Command {
  typed = words_in(line)
  words = keywords(typed)
  verb = words.first() else return :act(:help)
  if Action.from_name(verb) is some(action) {
    if words.size > 1 { fail Mistake.usage(verb) }
    if action is :send | :burn | :wait | :quit { check_is_deliberate(action, typed) }
    return :act(action)
  }

  usage = usage_of(verb) else fail unexpected(verb)
  if verb == "ask" { return :ask(topic_in(words[1..], usage)) }
  nouns = nouns_in(words[1..])
  match (verb[..], nouns.guests[..], nouns.excuses[..]) {
    ("write", [guest], []) if nouns.incidents.is_empty() => :write(guest)
    ("admit", [], []) => about_each(nouns.incidents, :admit, usage)
    ("excuse", [], [excuse]) => about_each(nouns.incidents, :excuse(excuse), usage)
    ("blame", [guest], []) => about_each(nouns.incidents, :blame(guest), usage)
    ("amends", [], []) => about_each(nouns.incidents, :amends, usage)
    else => fail Mistake.usage(usage)
  }
}

table usage_of(verb: Str) -> Str? {
  "write"  => "write GUEST, where GUEST is duchess, colonel, bishop, aunt or quill"
  "admit"  => "admit INCIDENT, as in: admit trousers"
  "excuse" => "excuse INCIDENT EXCUSE, where EXCUSE is wasp, wound, fever or love"
  "blame"  => "blame GUEST for INCIDENT, as in: blame bishop for trousers"
  "amends" => "amends for INCIDENT, as in: amends for trousers"
  "ask"    => "ask about GUEST, or ask about INCIDENT, as in: ask about duchess"
  else     => none
}
