// Reads what the player types. After the verb, the order of the words doesn't matter, so
// "blame bishop pug" and "I blame the Bishop for the pug" are the same command.
import printf
import ./enquiries { Topic }
import ./guests { Guest }
import ./incidents { Incident }
import ./letters { Excuse, Gesture, Sentence }

pub type Command = write(Guest) | add(List<Sentence>) | ask(Topic) | plain(Action)

// The commands that are a single word.
pub type Action = undo | read | send | burn | wait | story | guests | diary | notes | help | quit

pub type Mistake = unknown_word(Text) | misplaced_word | usage(Text)

data Nouns { guests: List<Guest> = [], incidents: List<Incident> = [], excuses: List<Excuse> = [] }

const filler: List<Text> = [
  "i", "a", "an", "the", "my", "your", "to", "for", "and", "with", "on", "of", "about", "it",
  "make", "offer", "letter", "old", "miss",
]

table usual_word(word: Str) -> Str {
  "confess" => "admit"
  "plead"   => "excuse"
  "post"    => "send"
  "sleep"   => "wait"
  "exit"    => "quit"
  "lavinia" => "aunt"
  "thrupp"  => "colonel"
  else      => word
}

// The names of several words that the game prints, and the word that each stands for.
const long_names: List<(Text, Text)> = [
  ("her grace", "duchess"),
  ("duchess of wexcombe", "duchess"),
  ("colonel thrupp", "colonel"),
  ("aunt lavinia", "aunt"),
  ("marble bust", "bust"),
  ("regimental trifle", "trifle"),
  ("kashmir shawl", "shawl"),
  ("hopeless love", "love"),
]

// Returns the first word, and what follows it. A long name has to be one word, or half of its
// possessive would be left behind. A word that a refusal might quote is kept as it was typed.
fn first_word(phrase: Str) -> (Str, Str?) {
  text = phrase.trim_start_chars(".")
  for (name, short) in long_names {
    (stuck, rest) = (text.strip_prefix(name) else continue).cut(' ')
    ending = stuck.trim_end_chars(".")
    if ending.is_empty() { return (short, rest) }

    (_, some(last)) = text[..name.size + ending.size].cut_last(' ') else panic("it has a space")
    if ending is not "'s" | "’s" { fail unexpected(last) }
    return (last, rest)
  }

  (word, rest) = text.cut(' ')
  (word.trim_end_chars("."), rest)
}

// Every word of the line, and a "," for each comma.
fn words_in(line: Str) -> List<Text> {
  spelled = line.lower_ascii().replace(",", " , ").words().list().join(" ")
  var words = List<Text>(), unread: Str? = spelled
  while unread is some(text) {
    (word, rest) = first_word(text)
    unread = rest
    if not word.is_empty() { words.push(word) }
  }

  words
}

fn keywords(typed: [Text]) -> List<Text> {
  var words = List<Text>(), owner_at: Size? = none
  for spelling in typed {
    if spelling == "," or filler.has(spelling) { continue }

    word = usual_word(spelling)
    if owner_at is some(at) and is_known(word) {
      if Incident.from_name(word) is not none { drop_owner(edit words, at, word) }
      owner_at = none
    } else if owner_at is none and (word.ends_with("'s") or word.ends_with("’s")) {
      owner_at = words.size
    }

    words.push(word)
  }

  words
}

// An incident's owner, as in "the Colonel's trifle", adds nothing. Any unknown words between the
// two stay, to be refused. In "Kashmir best shawl", it's "best" that is at fault.
fn drop_owner(edit words: List<Text>, at: Size, incident: Str) {
  _ = words.remove(at)
  if words.size - at >= 2 and long_names.any(((name, _)) => name == "{words[at]} {incident}") {
    _ = words.remove(at)
  }
}

fn is_known(word: Str) -> Bool {
  is_verb = Action.from_name(word) is not none or usage_of(word) is not none
  is_noun = Guest.from_name(word) is not none
    or Incident.from_name(word) is not none
    or Excuse.from_name(word) is not none
  is_verb or is_noun
}

// What's wrong with a word that has no meaning where it stands.
fn unexpected(word: Str) -> Mistake {
  if is_known(word) { :misplaced_word } else { :unknown_word(printf.replace_control_chars(word)) }
}

fn nouns_in(words: [Text]) -> Nouns {
  var nouns = Nouns {}
  for word in words {
    if Guest.from_name(word) is some(guest) {
      nouns.guests.push_unique(guest)
    } else if Incident.from_name(word) is some(incident) {
      nouns.incidents.push_unique(incident)
    } else {
      nouns.excuses.push_unique(Excuse.from_name(word) else fail unexpected(word))
    }
  }

  nouns
}

fn about_each(incidents: [Incident], gesture: Gesture, usage: Str) -> Command {
  if incidents.is_empty() { fail Mistake.usage(usage) }
  :add(incidents.map(incident => Sentence { incident, gesture }))
}

fn topic_in(words: [Text], usage: Str) -> Topic {
  nouns = nouns_in(words) catch :misplaced_word { fail Mistake.usage(usage) }
  match (nouns.guests[..], nouns.incidents[..], nouns.excuses[..]) {
    ([guest], [], []) => :guest(guest)
    ([], [incident], []) => :incident(incident)
    else => fail Mistake.usage(usage)
  }
}

// What can't be undone has to be plainly asked for, as "the post" and "quit the letter" aren't.
fn check_is_deliberate(action: Action, typed: [Text]) {
  words = typed.filter(word => word != ",")
  at = if words[0] == "i" { 1 } else { 0 }
  if usual_word(words[at]) != action.name { fail Mistake.misplaced_word }

  rest = words[at + 1..]
  lacks_object = words[at] == "post" and not rest.any(word => word is "it" | "letter")
  if lacks_object or (action == :quit and not rest.is_empty()) { fail Mistake.usage(action.name) }
}

pub fn parse(line: Str) -> Command {
  typed = words_in(line)
  words = keywords(typed)
  verb = words.first() else return :plain(:help)
  if Action.from_name(verb) is some(action) {
    if words.size > 1 { fail Mistake.usage(verb) }
    if action is :send | :burn | :wait | :quit { check_is_deliberate(action, typed) }
    return :plain(action)
  }

  usage = usage_of(verb) else fail unexpected(verb)
  if verb == "ask" { return :ask(topic_in(words[1..], usage)) }
  nouns = nouns_in(words[1..])
  match (verb[..], nouns.guests[..], nouns.excuses[..]) {
    ("write", [guest], []) if nouns.incidents.is_empty() => :write(guest)
    ("admit", [], []) => about_each(nouns.incidents, :admit, usage)
    ("excuse", [], [excuse]) => about_each(nouns.incidents, :excuse(excuse), usage)
    ("blame", [guest], []) => about_each(nouns.incidents, :blame(guest), usage)
    ("amends", [], []) => about_each(nouns.incidents, :amends, usage)
    else => fail Mistake.usage(usage)
  }
}

table usage_of(verb: Str) -> Str? {
  "write"  => "write GUEST, where GUEST is duchess, colonel, bishop, aunt or quill"
  "admit"  => "admit INCIDENT, as in: admit trousers"
  "excuse" => "excuse INCIDENT EXCUSE, where EXCUSE is wasp, wound, fever or love"
  "blame"  => "blame GUEST for INCIDENT, as in: blame bishop for trousers"
  "amends" => "amends for INCIDENT, as in: amends for trousers"
  "ask"    => "ask about GUEST, or ask about INCIDENT, as in: ask about duchess"
  else     => none
}
