// Reads what the player types. After the verb, the order of the words doesn't matter, so
// "blame bishop pug" and "I blame the Bishop for the pug" are the same command.
import printf
import ./guests { Guest }
import ./incidents { Incident }
import ./letters { Excuse, Gesture, Sentence }

pub type Command = write(Guest) | add(List<Sentence>) | plain(Action)

// The commands that are a single word.
pub type Action = undo | read | send | burn | wait | story | guests | diary | notes | help | quit

pub type Mistake = unknown_word(Text) | misplaced_word | usage(Text)

data Nouns { guests: List<Guest> = [], incidents: List<Incident> = [], excuses: List<Excuse> = [] }

const filler: List<Text> = [
  "i", "a", "an", "the", "my", "your", "to", "for", "and", "with", "on", "of", "about", "it",
  "make", "offer", "letter", "old", "miss",
]

table usual_word(word: Str) -> Str {
  "confess"         => "admit"
  "plead"           => "excuse"
  "post"            => "send"
  "next" or "sleep" => "wait"
  "exit"            => "quit"
  "lavinia"         => "aunt"
  else              => word
}

fn keywords(line: Str) -> List<Text> {
  // Aunt Lavinia has to be one word, or half of her possessive would be left behind.
  spelled = line.lower_ascii().words().list().join(" ").replace("aunt lavinia", "aunt")
  var words = List<Text>()
  for typed in spelled.replace(",", " ").replace("’", "'").words() {
    word = typed.trim_chars(".")
    if word.is_empty() or filler.has(word) { continue }

    // An incident's owner, as in "the Colonel's trifle", adds nothing.
    if Incident.from_name(word) is not none
        and words.last() is some(last)
        and last.ends_with("'s") {
      _ = words.pop()
    }

    words.push(usual_word(word))
  }

  words
}

// What's wrong with a word that has no meaning where it stands.
fn unexpected(word: Str) -> Mistake {
  is_verb = Action.from_name(word) is not none or usage_of(word) is not none
  is_noun = Guest.from_name(word) is not none
    or Incident.from_name(word) is not none
    or Excuse.from_name(word) is not none
  if is_verb or is_noun { return :misplaced_word }
  :unknown_word(printf.replace_control_chars(word))
}

fn nouns_in(words: [Text]) -> Nouns {
  var nouns = Nouns {}
  for word in words {
    if Guest.from_name(word) is some(guest) {
      nouns.guests.push_unique(guest)
    } else if Incident.from_name(word) is some(incident) {
      nouns.incidents.push_unique(incident)
    } else {
      nouns.excuses.push_unique(Excuse.from_name(word) else fail unexpected(word))
    }
  }

  nouns
}

fn about_each(incidents: [Incident], gesture: Gesture, usage: Str) -> Command {
  if incidents.is_empty() { fail Mistake.usage(usage) }
  :add(incidents.map(incident => Sentence { incident, gesture }))
}

pub fn parse(line: Str) -> Command {
  words = keywords(line)
  verb = words.first() else return :plain(:help)
  if Action.from_name(verb) is some(action) {
    if words.size > 1 { fail Mistake.usage(verb) }
    return :plain(action)
  }

  usage = usage_of(verb) else fail unexpected(verb)
  nouns = nouns_in(words[1..])
  match (verb[..], nouns.guests[..], nouns.excuses[..]) {
    ("write", [guest], []) if nouns.incidents.is_empty() => :write(guest)
    ("admit", [], []) => about_each(nouns.incidents, :admit, usage)
    ("excuse", [], [excuse]) => about_each(nouns.incidents, :excuse(excuse), usage)
    ("blame", [guest], []) => about_each(nouns.incidents, :blame(guest), usage)
    ("amends", [], []) => about_each(nouns.incidents, :amends, usage)
    else => fail Mistake.usage(usage)
  }
}

table usage_of(verb: Str) -> Str? {
  "write"  => "write GUEST, where GUEST is duchess, colonel, bishop, aunt or quill"
  "admit"  => "admit INCIDENT, as in: admit trousers"
  "excuse" => "excuse INCIDENT EXCUSE, where EXCUSE is wasp, wound, fever or love"
  "blame"  => "blame GUEST for INCIDENT, as in: blame bishop for trousers"
  "amends" => "amends for INCIDENT, as in: amends for trousers"
  else     => none
}
