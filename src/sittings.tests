// Types a whole week into the game, and plays it in the model alongside. The game has to take just
// the letters and enquiries that the model does. Each subject's tests check the rest as it goes.
import ./enquiries { Enquiry, Topic }
import ./fixtures { busy_topics, busy_week }
import ./game { Game, week_of }
import ./guests { Guest }
import ./letters { Sentence }
import ./model { Delivery, Model }
import ./printed
import /test/recipes { Letter }

// Each day's enquiries are made before its letters are written.
pub data Plan { recipe: List<Letter>, enquiries: List<Enquiry> = [] }

pub fn plan_for(seed: Int, recipe: [Letter], does_ask: Bool) -> Plan {
  var plan = Plan { recipe }
  if not does_ask { return plan }
  for day in 0..6 {
    plan.enquiries.extend(busy_topics(seed, day).map(topic => Enquiry { topic, day }))
  }

  plan
}

// A generated recipe and a busy week, each with and without enquiries.
pub fn plans_for(seed: Int, recipe: [Letter]) -> List<Plan> {
  [false, true].flat_map(does_ask => {
    [plan_for(seed, recipe, does_ask), plan_for(seed, busy_week(seed), does_ask)]
  })
}

// `answers` has what was printed for each line that went through `enter`.
pub data Sitting { game: Game, model: Model, answers: List<Text> = [] }

// What has just happened.
pub type Event =
  | ready_to_write                                   // The day's enquiries, if any, were made.
  | sent(reader: Guest, sentences: List<Sentence>)   // These are the ones that the game took.
  | refused                                          // The game wouldn't begin a letter.
  | morning(page: Text, deliveries: List<Delivery>)  // The deliveries are the model's.

// Calls `check` after each event, and returns the sitting as it stands on Sunday.
pub fn type_week(take game: Game, plan: Plan, check: fn(edit Sitting, Event)) -> Sitting {
  model = Model(week_of(game).evening, week_of(game).diary)
  var sitting = Sitting { game, model }
  for day in 0..6 {
    for enquiry in plan.enquiries.filter(each_one => each_one.day == day) {
      sitting.ask(enquiry.topic)
    }

    check(edit sitting, :ready_to_write)
    for letter in plan.recipe.filter(each_one => each_one.day == day) {
      outcome = sitting.write(letter)
      check(edit sitting, outcome)
    }

    page = sitting.game.respond("wait")
    deliveries = sitting.model.next_day()
    check(edit sitting, :morning(page, deliveries))
  }

  expect sitting.game.is_finished()
  sitting
}

pub fn Sitting.enter(edit self, line: Str) -> Text {
  answer = @game.respond(line)
  @answers.push(answer)
  answer
}

fn Sitting.ask(edit self, topic: Topic) {
  is_free = @model.is_asking_free()
  is_taken = @model.ask(topic) is none
  answer = @enter("ask about {printed.name_of(topic)}")
  expect answer.starts_with("Mossop takes") == is_taken
  expect answer.contains("a guinea for beer") == (is_taken and not is_free)
  if is_taken { expect_means(answer, @model) }
}

// Every line is typed, even if the game won't let the letter begin.
fn Sitting.write(edit self, letter: Letter) -> Event {
  has_sheet = @enter("write {letter.reader.name}").starts_with("You take a fresh sheet")
  var taken = List<Sentence>()
  for sentence in letter.worded_for(@model.evening.chain) {
    if @enter(printed.line_for(sentence)).starts_with("  \"") { taken.push(sentence) }
  }

  _ = @enter("read")
  expect @enter("send").contains("Your man runs round with it.") == has_sheet
  expect (@model.post(letter.reader, taken) is none) == has_sheet
  if has_sheet { :sent(letter.reader, taken) } else { :refused }
}

pub fn expect_means(page: Str, model: Model) {
  expect page.contains("You have {model.purse()} guinea") == (model.trips_left() > 0)
  if model.trips_left() == 0 { return }
  expect page.contains("your man has {model.trips_left()} trip")
  price = if model.is_asking_free() { "is free" } else { "costs a guinea" }
  expect page.ends_with(if model.day == 5 { "left today.\n" } else { "next enquiry {price}.\n" })
}
