// What "wait" prints in whole weeks: the post, the reports and the verdict.
import crc
import ./fixtures { busy_week }
import ./game { Game, quiet_game }
import ./guests { Guest }
import ./letters { Sentence }
import ./model { Delivery, Model, Person }
import ./printed { Received, answers_confession, names, says }
import ./sittings { Plan, expect_means, plans_for, type_week }
import ./typing { silent_week, type_in }
import ./verdicts { Ending, Mood }
import ./voices { Cue }
import /test/recipes { Letter }

test "letters that are sent on Friday are awaited on Saturday, and answered before the verdict" {
  var game = Game(7)
  first = type_in(edit game, ["wait", "wait", "wait", "wait", "write duchess", "send"])
  second = type_in(edit game, ["write bishop", "send"])
  for answer in [first, second] { expect answer.contains("Expect an answer on Sunday.") }
  expect second.ends_with("That is all that he will carry today. Type \"wait\" for the morning. ")
  saturday = type_in(edit game, ["wait"])
  expect saturday.contains("Nothing in the post but a tailor's circular.")
  expect saturday.contains("You are waiting to hear from the Duchess and the Bishop.")
  expect saturday.contains("It is the last day for letters.")
  (post, some(_)) = game.respond("wait").cut_text("THE VERDICT") else panic("no verdict")
  expect printed.post_in(post).map(received => received.sender) == [:duchess, :bishop]
}

// A letter that was sent, and how the model says that its reader felt on finishing it.
data Sent { sentences: List<Sentence>, reader: Person }

fn expect_reply(received: Received, sent: Sent) {
  Received { sender, paragraphs } = received
  admitted = sent.sentences.filter(sentence => sentence.gesture == :admit)
  answers = paragraphs.filter(text => answers_confession(text, sender))
  expect answers.size == admitted.size
  for sentence in admitted {
    expect answers.count(text => names(text, sentence.incident)) == 1
  }

  // What's said of each incident is true. Only a forgiveness can go without saying.
  for sentence in sent.sentences {
    text = paragraphs.first_where(block => names(block, sentence.incident)) else panic("no answer")
    grudge = sent.reader.feelings[sentence.incident].grudge
    is_lost = says(text, sender, :unforgiven) or text.contains("It is the last straw")
    expect is_lost == (grudge > 1) and says(text, sender, :rankles) == (grudge == 1)
    expect grudge == 0 or not says(text, sender, :forgiven)
  }

  some(reaction) = sent.reader.reaction else panic("the model wrote no reply")
  for incident in reaction.omissions { expect paragraphs.any(text => names(text, incident)) }
}

table farewell(mood: Mood) -> Cue {
  :warm    => :warm
  :civil   => :civil
  :cold    => :cold
  :furious => :furious
}

// Each piece of gossip is reported, and the letter ends in its writer's present mood.
fn expect_news(received: Received, delivery: Delivery, mood: Mood) {
  Received { sender, paragraphs } = received
  for postscript in delivery.postscripts {
    lead = voices.say(sender, :compared_notes, other: postscript.informant.title)
    expect paragraphs.any(
      text => text.contains(lead) and match postscript.news {
        :learned(incident) => names(text, incident)
        :exposed(incident, _) => names(text, incident) and says(text, sender, :deceived)
        :slandered(incident) => names(text, incident) and text.contains("blaming ME")
      }
    )
  }

  last =
    paragraphs.last_where(text => Mood.all.any(any_mood => says(text, sender, farewell(any_mood))))
  expect last is some(closing) and says(closing, sender, farewell(mood))
}

fn expect_verdict(sunday: Str, model: Model) {
  text = sunday.words().list().join(" ")
  expect printed.ending_in(sunday) == model.ending()
  for person in model.people {
    expect says(text, person.guest, :invitation) == person.invites()
    expect says(text, person.guest, :rejection) != person.invites()
  }
}

fn expect_morning(
  page: Str,
  deliveries: [Delivery],
  model: Model,
  edit unanswered: Map<Guest, Sent>,
) {
  post = printed.post_in(page)
  expect post.map(received => received.sender) == deliveries.map(delivery => delivery.sender)
  expect printed.reports_in(page, model.day)
    == model.reports.filter(report => report.day >= model.day)
  for index, received in post {
    sender = received.sender
    expect_news(received, deliveries[index], model.people[Int(sender)].mood())
    if unanswered.swap_remove(sender) is some(sent) {
      expect_reply(received, sent)
    } else {
      expect not received.paragraphs.any(text => answers_confession(text, sender))
    }
  }

  if model.day < 6 { expect_means(page, model) } else { expect_verdict(page, model) }
}

// Checks all that "wait" prints against the model.
fn check_transcript(take game: Game, plan: Plan) -> Ending {
  var unanswered = Map<Guest, Sent>()
  sunday = type_week(game, plan, (edit sitting, event) => match event {
    :ready_to_write | :refused => {}
    :sent(reader, sentences) => {
      expect not unanswered.has(reader)
      unanswered[reader] = Sent { sentences, reader: sitting.model.people[Int(reader)] }
    }
    :morning(page, deliveries) => expect_morning(page, deliveries, sitting.model, edit unanswered)
  })

  expect unanswered.is_empty()
  sunday.model.ending()
}

test "each letter has one reply that answers every admission, and each enquiry one report" (
  seed: Int,
  recipe: List<Letter>,
) {
  set_time_limit(120s)
  for plan in plans_for(seed, recipe) { _ = check_transcript(Game(seed), plan) }
}

test "the post and the verdict are printed truly in busy weeks, and for every ending" {
  set_time_limit(120s)
  ends = List.filled_by(300, seed => check_transcript(Game(seed), Plan { recipe: busy_week(seed) }))
    + List.filled_by(20, seed => check_transcript(Game(seed), Plan { recipe: recipes.best_known }))
    + [check_transcript(quiet_game(), Plan { recipe: [] })]
  expect Ending.all.filter(ending => ends.has(ending)) == Ending.all
}

// The checksum has to be renewed if the wording of these pages is changed on purpose.
test "evenings 0 to 199 print what they always have" {
  expect crc.crc32(0, List.filled_by(200, silent_week).join("")) == 0xd13ffad0
}
