// Reads what the game prints. It knows each guest's turns of phrase, and nothing of any week.
import ./guests { Guest }
import ./incidents { Incident }
import ./voices { Cue }

// Each paragraph is on one line.
pub data Received { sender: Guest, paragraphs: List<Text> }

pub fn paragraphs_of(text: Str) -> List<Text> {
  text.trim().split_text("\n\n").map(block => block.replace("\n", " "))
}

// The letters in what "wait" prints.
pub fn post_in(morning: Str) -> List<Received> {
  var post = List<Received>(), open: Received? = none
  for block in paragraphs_of(morning) {
    if Guest.all.first_where(guest => block == "From {guest.title}:") is some(sender) {
      open = Received { sender, paragraphs: [] }
    } else if block.starts_with("-----") {
      post.push(open.take() else panic("a ruled line ends a letter"))
    } else if edit open is some(letter) {
      letter.paragraphs.push(block)
    }
  }

  post
}

// Whether the text has one of the guest's wordings of the cue.
pub fn says(text: Str, guest: Guest, cue: Cue, thing: Str = "") -> Bool {
  [0, 1, 2].any(turn => text.contains(voices.say(guest, cue, turn, thing)))
}

pub fn names(text: Str, incident: Incident) -> Bool {
  ["my", "the", "your"].any(whose => text.contains("{whose} {incident.name}"))
}

pub fn answers_confession(text: Str, guest: Guest) -> Bool {
  says(text, guest, :admitted)
    or text.contains("You confess it")
    or text.contains("You have confessed it")
}

// What the page that "notes" prints has for one guest and one incident.
pub fn entry_in(notes: Str, guest: Guest, incident: Incident) -> Text {
  rows = notes.lines().map(line => line.words().list())
  row = rows.first_where(words => words.first() == incident.name) else panic("it has no row")
  row[1 + Int(guest)]
}

// The word after "was" in the notes' last lines, if they say how the guest felt.
pub fn mood_in(notes: Str, guest: Guest) -> Text? {
  (_, rest) = notes.replace("\n", " ").lower_ascii().cut_text("{guest.title.lower_ascii()} was ")
  "{try (try rest).split_in(ascii_set(" .")).first()}"
}
