// Reads what the player types. A line has a verb, with only small words before it, and then nouns
// in any order, so "blame pug bishop" and "I blame the Bishop for the pug" are the same command.
// Order does matter for an owner, for "Mossop" and for what can't be undone.
import printf
import ./enquiries { Topic }
import ./guests { Guest }
import ./incidents { Incident }
import ./letters { Excuse, Gesture, Sentence }
import ./vocabulary { Action, Meaning, Verb, meaning_of }

pub type Command = write(Guest) | add(List<Sentence>) | ask(Topic) | act(Action)
pub type Mistake = unknown_word(Text) | misplaced_word | misplaced_owner | usage(Text)

// A long name is one word, whose `text` is the last part of it.
data Word { text: Str, meaning: Meaning }

data Nouns { guests: List<Guest> = [], incidents: List<Incident> = [], excuses: List<Excuse> = [] }

pub fn parse(line: Str) -> Command {
  spelled = line.lower_ascii().replace(",", " , ").words().list().join(" ")
  (lead, from_verb) = cut_before_verb(spelled) else return :act(:help)
  words = words_in(without_question_mark(from_verb))
  (first, rest) = (words[0], words[1..])
  match first.meaning {
    :action(action) => {
      if rest.any(word => word.meaning != :small) { fail Mistake.usage(action.name) }
      if action is :send | :burn | :wait | :quit { check_is_deliberate(action, lead, first, rest) }
      :act(action)
    }
    :verb(:ask) => :ask(topic_in(rest))
    :verb(verb) => command_for(verb, nouns_in(rest))
    else => fail unexpected(first)
  }
}

// The verb is the first word that isn't a small one. Returns the words before it, without any
// punctuation, and the rest of the line.
fn cut_before_verb(spelled: Str) -> (List<Str>, Str)? {
  var lead = List<Str>(), at = 0
  for piece in spelled.split(' ') {
    word = piece.trim_chars(".")
    if not vocabulary.is_small(word) { return (lead, spelled[at..]) }
    if word is not "" | "," { lead.push(word) }
    at += piece.size + 1
  }

  none
}

// Only an enquiry may end in one.
fn without_question_mark(from_verb: Str) -> Str {
  question = from_verb.strip_suffix("?") else return from_verb
  is_enquiry = question.cut(' ').0.trim_chars(".") == "ask"
  if is_enquiry and not question.ends_with("?") { question } else { from_verb }
}

// The text has one space between each word and the next.
fn words_in(text: Str) -> List<Word> {
  var words = List<Word>(), unread: Str? = text
  while unread is some(phrase) {
    (word, rest) = first_word(phrase)
    unread = rest
    if not word.text.is_empty() { words.push(word) }
  }

  words
}

// Returns the first word, without the full stops at its ends, and what follows it. A long name has
// to be one word, or half of its possessive would be left behind.
fn first_word(phrase: Str) -> (Word, Str?) {
  text = phrase.trim_start_chars(".")
  for (name, short) in vocabulary.long_names {
    (stuck, rest) = (text.strip_prefix(name) else continue).cut(' ')
    ending = stuck.trim_end_chars(".")
    (_, some(last)) = text[..name.size + ending.size].cut_last(' ') else panic("it has a space")
    if ending is not "" | "'s" | "’s" { fail unexpected(Word { text: last, meaning: :unknown }) }
    return (Word { text: last, meaning: meaning_of("{short}{ending}") }, rest)
  }

  (piece, rest) = text.cut(' ')
  word = piece.trim_end_chars(".")
  (Word { text: word, meaning: meaning_of(word) }, rest)
}

// What's wrong with a word that has no meaning where it stands.
fn unexpected(word: Word) -> Mistake {
  if word.meaning != :unknown { return :misplaced_word }
  :unknown_word(printf.replace_control_chars(word.text))
}

// What can't be undone has to be plainly asked for, as "the post" and "quit the letter" aren't.
fn check_is_deliberate(action: Action, lead: [Str], verb: Word, after: [Word]) {
  if lead is not [] | ["i"] { fail Mistake.misplaced_word }

  lacks_object = verb.text == "post" and not after.any(word => word.text is "it" | "letter")
  has_object = after.any(word => word.text != ",")
  if lacks_object or (action == :quit and has_object) { fail Mistake.usage(action.name) }
}

// "Mossop" may come directly after the verb.
fn topic_in(words: [Word]) -> Topic {
  usage = Verb.ask.usage
  subject = if words.first()?.text == "mossop" { words[1..] } else { words }
  nouns = nouns_in(subject) catch :misplaced_word | :misplaced_owner { fail Mistake.usage(usage) }
  match (nouns.guests[..], nouns.incidents[..], nouns.excuses[..]) {
    ([guest], [], []) => :guest(guest)
    ([], [incident], []) => :incident(incident)
    else => fail Mistake.usage(usage)
  }
}

fn command_for(verb: Verb, nouns: Nouns) -> Command {
  gesture: Gesture = match (verb, nouns.guests[..], nouns.excuses[..]) {
    (:write, [guest], []) if nouns.incidents.is_empty() => return :write(guest)
    (:admit, [], []) => :admit
    (:excuse, [], [excuse]) => :excuse(excuse)
    (:blame, [guest], []) => :blame(guest)
    (:amends, [], []) => :amends
    else => fail Mistake.usage(verb.usage)
  }

  if nouns.incidents.is_empty() { fail Mistake.usage(verb.usage) }
  :add(nouns.incidents.map(incident => Sentence { incident, gesture }))
}

// An owner who is out of place is refused last, since a slip may have parted them from their
// incident, and then it's the slip that should be quoted.
fn nouns_in(words: [Word]) -> Nouns {
  var nouns = Nouns {}, has_stray_owner = false
  for at, word in words {
    match word.meaning {
      :small => {}
      :guest(guest) => nouns.guests.push_unique(guest)
      :incident(incident) => nouns.incidents.push_unique(incident)
      :excuse(excuse) => nouns.excuses.push_unique(excuse)
      :owner(owner) if owns_next(owner, words[at + 1..]) => {}
      :owner(owner) => {
        if slip_in_long_name(owner, words[at + 1..]) is some(slip) { fail unexpected(slip) }
        has_stray_owner = true
      }
      :action(_) | :verb(_) | :unknown => fail unexpected(word)
    }
  }

  if has_stray_owner { fail Mistake.misplaced_owner }
  nouns
}

// An owner is accepted just before a thing of theirs, as in "the Colonel's old trifle". Any small
// words may come between, except "and" or a comma.
fn owns_next(owner: Guest, following: [Word]) -> Bool {
  next = following.first_where(word => word.meaning != :small or word.text is "and" | ",")
  next?.meaning is some(:incident(incident)) and incident.owner == owner
}

// In "Lavinia's Kashmir best shawl", it's "best" that is at fault, and not "Kashmir".
fn slip_in_long_name(owner: Guest, following: [Word]) -> Word? {
  at = try following.find_where(word => word.meaning != :small)
  second = try following[at + 1..].first_where(word => word.meaning != :small)
  is_slip = second.meaning == :unknown and vocabulary.begins_thing_of(owner, following[at].text)
  if is_slip { second } else { none }
}
