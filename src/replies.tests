import ./calendar { Meeting }
import ./fixtures { evening_where, letter_of, week_where }
import ./game { Game }
import ./letters { Sentence }
import ./printed
import ./typing { spend_day, type_in }
import ./weeks { Week }
import /test/recipes { Letter }

fn unwrapped(mail: Mail) -> List<Text> {
  var asides = Asides()
  printed.paragraphs_of(mail_text(mail, edit asides))
}

test "a reply answers what was seen, what was news and what was left out" {
  var week = week_where([(:colonel, :trousers, :plain), (:colonel, :pug, :glimpse)], :aunt, :quill)
  week.post(:colonel, letter_of([(:trifle, :admit), (:trousers, :admit)]))
  expect unwrapped(week.next_day().post[0]) == [
    "Pym,",
    "Saw your trousers at point-blank range. They were lavender underneath. Owned up like a man. Say no more.",
    "Good God, man. No intelligence had reached me of my trifle. Had two helpings afterwards. Frank report. Like that. Hostilities continue.",
    "Not a word about the pug, I notice. We had a name for that in the regiment.",
    "Have been oiling my horsewhip. Thrupp (Col., retd.)",
  ]
}

test "a postscript takes back a forgiveness that rested on an exposed excuse" {
  var week = week_where([(:colonel, :hat, :glimpse), (:quill, :hat, :plain)], :colonel, :quill)
  week.post(:colonel, letter_of([(:hat, :excuse(:wasp))]))
  paragraphs = unwrapped(week.next_day().post[0])
  expect paragraphs[1].ends_with("Say no more.")
  expect paragraphs[3].starts_with(
    "P.S. Have been pooling intelligence with Miss Quill. She had a plain view of the hat"
  )
  expect paragraphs[4].ends_with("Advise you to keep to your own side of the High Street.")
}

test "a reply says so if a letter loses a forgiveness and wins it back" {
  var week = week_where([(:colonel, :hat, :glimpse)], :aunt, :quill)
  week.post(:colonel, letter_of([(:hat, :excuse(:wasp))]))
  _ = week.next_day()
  week.post(:colonel, letter_of([(:hat, :excuse(:love)), (:hat, :admit), (:hat, :amends)]))
  expect unwrapped(week.next_day().post[0])[1]
    == "You return to the hat. Frank report. Like that. Now it is love? That is not what you told me before. Handsome of you to pay up. Consider it buried, with honours."
}

test "the Duchess answers each sentence about the last straw, and says why it's no use" {
  var week = week_where([(:duchess, :harp, :glimpse)], :aunt, :quill)
  admissions = week.evening.chain.map(incident => Sentence { incident, gesture: :admit })
  week.post(:duchess, admissions + letter_of([(:harp, :amends)]))
  for _ in 0..2 { _ = week.next_day() }
  paragraphs = unwrapped(week.next_day().post[0])
  expect paragraphs[6]
    == "I had been endeavouring not to have noticed the harp. You confess it, I see. Your guinea has gone to the under-footman. That makes six, Mr Pym. Five may be regarded as a misfortune; six is a career. It is the last straw, and nothing that you write will mend it."
  expect paragraphs.count(text => text.contains("last straw")) == 1
}

fn only_reply(morning: Str) -> List<Text> {
  [reply] = printed.post_in(morning) else panic("one reply was due")
  reply.paragraphs
}

// The paragraph that answers what was said of the incident.
fn answer_on(incident: Incident, morning: Str) -> Text {
  only_reply(morning).first_where(text => printed.names(text, incident)) else panic("no answer")
}

test "a reply says that a scapegoat is used up, and that nothing more was needed" {
  var game = Game(7)
  tuesday = spend_day(edit game, :colonel, "blame bishop for trifle harp\nadmit trousers")
  expect answer_on(:harp, tuesday).contains("The Bishop cannot have done everything.")
  letter = "admit trousers trifle\namends trousers\nblame aunt trousers\nplead wasp trousers"
  wednesday = spend_day(edit game, :colonel, letter)
  expect answer_on(:trousers, wednesday)
    == "You return to your trousers. You confess it, but it is already forgiven. There was no need to bring a wasp into it. It is too late to bring Aunt Lavinia into it. No amends were needed, but I shall not stop you."
  expect wednesday.contains("You have 3 guineas")
}

test "a reply says that a confession or an excuse is stale, or that no excuse will do" {
  var game = Game(7)
  _ = spend_day(edit game, :colonel, "admit trifle\nplead wasp trousers")
  wednesday = spend_day(edit game, :colonel, "admit trifle\nplead wasp shawl\nplead love trousers")
  expect answer_on(:trifle, wednesday)
    .contains("You have confessed it before, and it does not improve with repetition.")
  expect answer_on(:shawl, wednesday).contains("You have already had the use of a wasp.")
  expect answer_on(:trousers, spend_day(edit game, :colonel, "plead fever trousers"))
    .contains("You now plead a fever, but I have done with your excuses for it.")
}

test "two guests who were given different excuses each say what the other was told" {
  var game = Game(7)
  _ = type_in(edit game, ["write aunt", "plead wasp harp", "admit trousers", "send"])
  _ = spend_day(edit game, :quill, "plead love harp")
  [reply, note] = printed.post_in(game.respond("wait")) else panic("two letters were due")
  expect reply.sender == :aunt and note.sender == :quill
  postscript = reply.paragraphs.first_where(text => text.starts_with("P.S.")) else panic("no P.S.")
  expect postscript.contains(
    "She was told that you put the harp down to love. We laid your letters side by side."
  )
  expect reply.paragraphs.last()
    == "Disregard my compliments above. Everything is going to the dog."
  expect note.paragraphs.any(
    text => text.contains("She was told that you put my harp down to a wasp.")
  )
}

test "an empty letter puzzles a guest who noticed nothing" {
  var game = Game(155)
  paragraphs = only_reply(spend_day(edit game, :colonel, ""))
  expect paragraphs[1] == "Thank you for your note. I cannot think what prompted it."
  expect paragraphs[2].starts_with("You're a sound fellow, from the waist up.")
}

// Whether a paragraph names the incident, and answers a confession.
fn addresses(paragraph_text: Str, guest: Guest, incident: Incident) -> Bool {
  printed.names(paragraph_text, incident) and printed.answers_confession(paragraph_text, guest)
}

// A list is drawn for each day, to crowd the week, so the day that's drawn with a letter isn't
// used.
test "every letter gets one reply, whose words address every admission" (
  seed: Int,
  days: [List<Letter>; 6],
) {
  var week = Week.of_seed(seed), unanswered = Map<Guest, List<Sentence>>()
  for drafts in days {
    for draft in drafts {
      letter = draft.worded_for(week.evening.chain)
      week.post(draft.reader, letter) catch _ { continue }
      expect not unanswered.has(draft.reader)
      unanswered[draft.reader] = letter
    }

    for mail in week.next_day().post {
      paragraphs = unwrapped(mail)
      if mail.reply is none { continue }
      letter = unanswered.swap_remove(mail.mind.guest) else panic("a reply to no letter")
      for sentence in letter.filter(each_one => each_one.gesture == :admit) {
        expect paragraphs.any(text => addresses(text, mail.mind.guest, sentence.incident))
      }
    }
  }

  expect unanswered.is_empty()
}

test "each meeting has a postscript of its own" {
  var meetings = List.filled(6, Meeting { host: :duchess, companion: :quill })
  meetings[0].companion = :bishop
  seen = evening_where([(:bishop, :hat, :plain), (:quill, :pug, :plain), (:quill, :harp, :plain)])
  var week = Week(seen, meetings)
  week.post(:duchess, [])
  for _ in 0..2 { _ = week.next_day() }
  paragraphs = unwrapped(week.next_day().post[0])
  expect paragraphs[3].starts_with(
    "P.S. I have had a conversation with the Bishop. I now know about the hat."
  )
  expect paragraphs[4].starts_with(
    "P.P.S. I have had a conversation with Miss Quill. I now know about the pug."
  )
  expect paragraphs[4].contains("I also learn of the harp.")
}
