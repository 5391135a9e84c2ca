import ./enquiries { Knowledge }
import ./fixtures { busy_topics, busy_week, letter_of, week_where }
import ./minds { Reception }
import ./model { Delivery, Feeling, Model, Person }
import ./verdicts
import /test/recipes { Letter }

fn senders(post: [Mail]) -> List<Guest> { post.map(mail => mail.mind.guest) }

test "replies arrive over several days, and all by Sunday" {
  var week = week_where([], :aunt, :quill)
  week.post(:duchess, [])
  week.post(:colonel, [])
  expect senders(week.next_day().post) == [:colonel]
  week.post(:bishop, [])
  expect senders(week.next_day().post) == []
  expect senders(week.next_day().post) == [:duchess, :bishop]
  for _ in 0..2 { expect senders(week.next_day().post) == [] }
  week.post(:duchess, [])
  expect senders(week.next_day().post) == [:duchess]
  expect week.post(:aunt, []) fails :week_over
}

test "what can't be posted" {
  var week = week_where([], :aunt, :quill)
  expect week.post(:aunt, letter_of([(:punch, :admit)])) fails :never_happened(:punch)
  week.post(:aunt, letter_of([(:hat, :amends), (:pug, :amends), (:harp, :amends)]))
  expect week.post(:aunt, []) fails :awaiting_reply
  expect week.post(:quill, letter_of([(:hat, :amends), (:pug, :amends)])) fails :too_costly
  week.post(:quill, letter_of([(:hat, :amends)]))
  expect week.post(:bishop, []) fails :no_more_today
  expect week.purse == 0
}

test "a reply that waits on the desk gains a postscript" {
  var week = week_where([(:aunt, :hat, :glimpse), (:quill, :hat, :plain)], :aunt, :quill)
  week.post(:aunt, letter_of([(:hat, :excuse(:wasp))]))
  expect week.next_day().post.is_empty()
  [mail] = week.next_day().post else panic("one reply was due")
  some(reply) = mail.reply else panic("it answers a letter")
  expect reply.after.opinion(:hat).is_forgiven() and mail.mind.opinion(:hat).is_resented()
  expect mail.postscripts == [Postscript { informant: :quill, news: :exposed(:hat, :eyewitness) }]
}

test "two different excuses are both exposed" {
  var week = week_where([], :colonel, :quill)
  week.post(:colonel, letter_of([(:hat, :excuse(:wound))]))
  week.post(:quill, letter_of([(:hat, :excuse(:love))]))
  expect week.next_day().post.flat_map(mail => mail.postscripts.map(postscript => postscript.news))
    == [:exposed(:hat, :other_excuse(:love)), :exposed(:hat, :other_excuse(:wound))]
}

test "a guest who has had no letter writes only about a slander" {
  var week = week_where([(:aunt, :hat, :plain)], :aunt, :quill)
  expect week.next_day().post.is_empty() and week.opinion(:quill, :hat).is_resented()
  week.post(:aunt, letter_of([(:hat, :blame(:quill))]))
  [note] = week.next_day().post else panic("one note was due")
  expect note.reply is none
  expect note.postscripts == [Postscript { informant: :aunt, news: :slandered(:hat) }]
}

test "what can't be asked" {
  var week = week_where([], :aunt, :quill)
  expect week.ask(:incident(:punch)) fails :never_happened(:punch)
  week.ask(:guest(:aunt))
  expect week.ask(:guest(:aunt)) fails :asked_already
  week.post(:aunt, letter_of([(:hat, :amends), (:pug, :amends), (:harp, :amends)]))
  expect week.ask(:incident(:hat)) fails :no_more_today
  _ = week.next_day()
  week.ask(:guest(:aunt))
  expect week.purse == 1
  week.ask(:incident(:hat))
  expect week.purse == 0
  expect week.post(:quill, []) fails :no_more_today
  _ = week.next_day()
  expect week.ask(:guest(:quill)) fails :too_costly
  for _ in 0..3 { _ = week.next_day() }
  expect week.ask(:guest(:quill)) fails :too_late_to_ask
}

test "a report counts that day's letter and meeting, and takes no notice of forgiveness" {
  var week = week_where(
    [(:aunt, :trousers, :plain), (:aunt, :bust, :glimpse), (:quill, :trifle, :plain)],
    :aunt,
    :quill,
  )

  week.ask(:guest(:aunt))
  week.post(:aunt, letter_of([(:trousers, :admit), (:bust, :admit), (:pug, :admit)]))
  expect week.opinion(:aunt, :trousers).is_forgiven() and week.opinion(:aunt, :bust).is_forgiven()
  [report] = week.next_day().reports else panic("one report was due")
  expect report.findings.map(finding => finding.knowledge)
    == [Knowledge.plain_view, :knows, :knows, :knows, :unaware, :unaware]
  expect week.next_day().reports.is_empty()
}

fn expect_same_mind(mind: Mind, person: Person) {
  for incident in Incident.all {
    Opinion { source, grudge, story, is_admitted, credit, spared: _ } = mind.opinion(incident)
    expect Feeling { source, grudge, story, is_admitted, credit } == person.feelings[incident]
  }

  expect mind.guest == person.guest and mind.accusations == person.rumors
  expect verdicts.mood(mind) == person.mood()
}

fn expect_same_week(week: Week, model: Model) {
  expect week.day == model.day and week.purse == model.purse()
  expect week.trips_left() == model.trips_left()
  for person in model.people { expect_same_mind(week.mind(person.guest), person) }
}

fn ask_both(edit week: Week, edit model: Model, topic: Topic) {
  var refusal: Refusal? = none
  week.ask(topic) catch reason { refusal = reason }
  expect refusal == model.ask(topic)
  expect_same_week(week, model)
}

// Plays the week in the game and in the model, comparing them at each step. Returns all the post.
fn play_both(seed: Int, recipe: [Letter], does_ask: Bool = false) -> List<Delivery> {
  var week = Week.of_seed(seed)
  var model = Model(week.evening, week.diary)
  var all_post = List<Delivery>()
  expect_same_week(week, model)
  for day in 0..6 {
    if does_ask {
      for topic in busy_topics(seed, day) { ask_both(edit week, edit model, topic) }
    }

    for letter in recipe.filter(each_one => each_one.day == day) {
      sentences = letter.worded_for(week.evening.chain)
      refusal = model.post(letter.reader, sentences)
      expect week.refusal(letter.reader, sentences) == refusal
      week.post(letter.reader, sentences) catch reason { expect refusal == reason }
      expect_same_week(week, model)
    }

    Morning { post, reports } = week.next_day()
    deliveries = model.next_day()
    expect reports == model.reports.filter(report => report.day == model.day)
    expect deliveries == post.map(mail => {
      Delivery {
        sender: mail.mind.guest,
        reaction: mail.reply?.reaction,
        postscripts: mail.postscripts,
      }
    })

    for mail in post {
      expect_same_mind(mail.mind, model.people[Int(mail.mind.guest)])
    }

    expect_same_week(week, model)
    all_post.append(deliveries)
  }

  expect week.is_over() and verdicts.ending(week) == model.ending()
  all_post
}

test "any week agrees with the model, with or without enquiries" (seed: Int, recipe: List<Letter>) {
  for does_ask in [false, true] {
    _ = play_both(seed, recipe, does_ask)
    _ = play_both(seed, busy_week(seed), does_ask)
  }
}

test "the best recipes agree with the model" {
  recipe = each(recipes.five_of_six, recipes.spread_the_news, recipes.reckless, recipes.best_known)
  for seed in 0..recipes.evening_count { _ = play_both(seed, recipe) }
}

test "a thousand busy weeks agree with the model, and reach every reception and kind of news" {
  set_time_limit(120s)
  post = List.filled_by(1000, seed => play_both(seed, busy_week(seed))).join([])
  remarks = post.filter_map(delivery => delivery.reaction).flat_map(reaction => reaction.remarks)
  expect Reception.all.all(kind => remarks.any(remark => remark.reception == kind))
  news = post.flat_map(delivery => delivery.postscripts.map(postscript => postscript.news))
  expect news.any(item => item is :learned(_)) and news.any(item => item is :slandered(_))
  expect news.any(item => item is :exposed(_, :eyewitness))
  expect news.any(item => item is :exposed(_, :other_excuse(_)))
  expect news.any(item => item is :exposed(_, :warning))
}
