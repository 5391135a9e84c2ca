// The words that a command may have, and what each means on its own.
import ./guests { Guest }
import ./incidents { Incident }
import ./letters { Excuse }

// The commands that are a single word.
pub type Action = undo | read | send | burn | wait | story | guests | diary | notes | help | quit

// The verbs that need nouns, and the correct form of each.
pub table Verb | usage: Str {
  write        | "write GUEST, where GUEST is duchess, colonel, bishop, aunt or quill"
  admit        | "admit INCIDENT, as in: admit trousers"
  excuse       | "excuse INCIDENT EXCUSE, where EXCUSE is wasp, wound, fever or love"
  blame        | "blame GUEST for INCIDENT, as in: blame bishop for trousers"
  amends       | "amends for INCIDENT, as in: amends for trousers"
  ask          | "ask about GUEST, or ask about INCIDENT, as in: ask about duchess"
}

pub type Meaning =
  | small  // It's a comma, or only makes the line read as English.
  | action(Action)
  | verb(Verb)
  | guest(Guest)
  | owner(Guest)  // It's the guest's possessive.
  | incident(Incident)
  | excuse(Excuse)
  | unknown

const small_words: List<Text> = [
  "i", "a", "an", "the", "my", "your", "to", "for", "and", "with", "on", "of", "about", "it",
  "make", "offer", "letter", "old", "miss",
]

table usual_verb(word: Str) -> Str {
  "confess" => "admit"
  "plead"   => "excuse"
  "post"    => "send"
  "sleep"   => "wait"
  "exit"    => "quit"
  else      => word
}

table guest_named(word: Str) -> Guest? {
  "lavinia" => :aunt
  "thrupp"  => :colonel
  else      => Guest.from_name(word)
}

// The names of several words that the game prints, and the word that each stands for.
pub const long_names: List<(Text, Text)> = [
  ("her grace", "duchess"),
  ("duchess of wexcombe", "duchess"),
  ("colonel thrupp", "colonel"),
  ("aunt lavinia", "aunt"),
  ("marble bust", "bust"),
  ("regimental trifle", "trifle"),
  ("kashmir shawl", "shawl"),
  ("hopeless love", "love"),
]

// Whether the word begins the long name of something of theirs, as "kashmir" does.
pub fn begins_thing_of(owner: Guest, word: Str) -> Bool {
  long_names.any(((name, short)) => {
    name.cut(' ').0 == word and Incident.from_name(short)?.owner == owner
  })
}

// The word without its "'s", if it's a possessive.
fn possessor(word: Str) -> Str? { word.strip_suffix("'s") else word.strip_suffix("’s") }

pub fn is_small(word: Str) -> Bool { word is "" | "," or small_words.has(word) }

// The word has to be in lower case.
pub fn meaning_of(word: Str) -> Meaning {
  if is_small(word) { return :small }
  if possessor(word) is some(name) and guest_named(name) is some(guest) { return :owner(guest) }
  if Incident.from_name(word) is some(incident) { return :incident(incident) }
  if guest_named(word) is some(guest) { return :guest(guest) }
  if Excuse.from_name(word) is some(excuse) { return :excuse(excuse) }
  if Action.from_name(usual_verb(word)) is some(action) { return :action(action) }
  if Verb.from_name(usual_verb(word)) is some(verb) { return :verb(verb) }
  :unknown
}
