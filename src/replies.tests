import ./calendar { Meeting }
import ./fixtures { evening_where, letter_of, week_where }
import ./letters { Sentence }
import ./printed
import ./weeks { Week }
import /test/recipes { Letter }

fn unwrapped(mail: Mail) -> List<Text> {
  var asides = Asides()
  printed.paragraphs_of(mail_text(mail, edit asides))
}

test "a reply answers what was seen, what was news and what was left out" {
  var week = week_where([(:colonel, :trousers, :plain), (:colonel, :pug, :glimpse)], :aunt, :quill)
  week.post(:colonel, letter_of([(:trifle, :admit), (:trousers, :admit)]))
  expect unwrapped(week.next_day().post[0]) == [
    "Pym,",
    "Saw your trousers at point-blank range. They were lavender underneath. Owned up like a man. Say no more.",
    "Good God, man. No intelligence had reached me of my trifle. Had two helpings afterwards. Frank report. Like that. Hostilities continue.",
    "Not a word about the pug, I notice. We had a name for that in the regiment.",
    "Have been oiling my horsewhip. Thrupp (Col., retd.)",
  ]
}

test "a postscript takes back a forgiveness that rested on an exposed excuse" {
  var week = week_where([(:colonel, :hat, :glimpse), (:quill, :hat, :plain)], :colonel, :quill)
  week.post(:colonel, letter_of([(:hat, :excuse(:wasp))]))
  paragraphs = unwrapped(week.next_day().post[0])
  expect paragraphs[1].ends_with("Say no more.")
  expect paragraphs[3].starts_with(
    "P.S. Have been pooling intelligence with Miss Quill. She had a plain view of the hat"
  )
  expect paragraphs[4].ends_with("Advise you to keep to your own side of the High Street.")
}

test "a reply says so if a letter loses a forgiveness and wins it back" {
  var week = week_where([(:colonel, :hat, :glimpse)], :aunt, :quill)
  week.post(:colonel, letter_of([(:hat, :excuse(:wasp))]))
  _ = week.next_day()
  week.post(:colonel, letter_of([(:hat, :excuse(:love)), (:hat, :admit), (:hat, :amends)]))
  expect unwrapped(week.next_day().post[0])[1]
    == "You return to the hat. Frank report. Like that. Now it is love? That is not what you told me before. Handsome of you to pay up. Consider it buried, with honours."
}

test "the Duchess answers each sentence about the last straw, and says why it's no use" {
  var week = week_where([(:duchess, :harp, :glimpse)], :aunt, :quill)
  admissions = week.evening.chain.map(incident => Sentence { incident, gesture: :admit })
  week.post(:duchess, admissions + letter_of([(:harp, :amends)]))
  for _ in 0..2 { _ = week.next_day() }
  paragraphs = unwrapped(week.next_day().post[0])
  expect paragraphs[6]
    == "I had been endeavouring not to have noticed the harp. You confess it, I see. Your guinea has gone to the under-footman. That makes six, Mr Pym. Five may be regarded as a misfortune; six is a career. It is the last straw, and nothing that you write will mend it."
  expect paragraphs.count(text => text.contains("last straw")) == 1
}

// Whether a paragraph names the incident, and answers a confession.
fn addresses(paragraph_text: Str, guest: Guest, incident: Incident) -> Bool {
  printed.names(paragraph_text, incident) and printed.answers_confession(paragraph_text, guest)
}

// A list is drawn for each day, to crowd the week, so the day that's drawn with a letter isn't
// used.
test "every letter gets one reply, whose words address every admission" (
  seed: Int,
  days: [List<Letter>; 6],
) {
  var week = Week.of_seed(seed), unanswered = Map<Guest, List<Sentence>>()
  for drafts in days {
    for draft in drafts {
      letter = draft.worded_for(week.evening.chain)
      week.post(draft.reader, letter) catch _ { continue }
      expect not unanswered.has(draft.reader)
      unanswered[draft.reader] = letter
    }

    for mail in week.next_day().post {
      paragraphs = unwrapped(mail)
      if mail.reply is none { continue }
      letter = unanswered.swap_remove(mail.mind.guest) else panic("a reply to no letter")
      for sentence in letter.filter(each_one => each_one.gesture == :admit) {
        expect paragraphs.any(text => addresses(text, mail.mind.guest, sentence.incident))
      }
    }
  }

  expect unanswered.is_empty()
}

test "each meeting has a postscript of its own" {
  var meetings = List.filled(6, Meeting { host: :duchess, companion: :quill })
  meetings[0].companion = :bishop
  seen = evening_where([(:bishop, :hat, :plain), (:quill, :pug, :plain), (:quill, :harp, :plain)])
  var week = Week(seen, meetings)
  week.post(:duchess, [])
  for _ in 0..2 { _ = week.next_day() }
  paragraphs = unwrapped(week.next_day().post[0])
  expect paragraphs[3].starts_with(
    "P.S. I have had a conversation with the Bishop. I now know about the hat."
  )
  expect paragraphs[4].starts_with(
    "P.P.S. I have had a conversation with Miss Quill. I now know about the pug."
  )
  expect paragraphs[4].contains("I also learn of the harp.")
}
