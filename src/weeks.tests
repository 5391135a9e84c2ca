import ./fixtures { letter_of, week_where }

fn senders(post: [Mail]) -> List<Guest> { post.map(mail => mail.mind.guest) }

test "replies arrive over several days, and all by Sunday" {
  var week = week_where([], :aunt, :quill)
  week.post(:duchess, [])
  week.post(:colonel, [])
  expect senders(week.next_day()) == [:colonel]
  week.post(:bishop, [])
  expect senders(week.next_day()) == []
  expect senders(week.next_day()) == [:duchess, :bishop]
  for _ in 0..2 { expect senders(week.next_day()) == [] }
  week.post(:duchess, [])
  expect senders(week.next_day()) == [:duchess]
  expect week.post(:aunt, []) fails :week_over
}

test "what can't be posted" {
  var week = week_where([], :aunt, :quill)
  expect week.post(:aunt, letter_of([(:punch, :admit)])) fails :never_happened(:punch)
  week.post(:aunt, letter_of([(:hat, :amends), (:pug, :amends), (:harp, :amends)]))
  expect week.post(:aunt, []) fails :awaiting_reply
  expect week.post(:quill, letter_of([(:hat, :amends), (:pug, :amends)])) fails :too_costly
  week.post(:quill, letter_of([(:hat, :amends)]))
  expect week.post(:bishop, []) fails :no_more_today
  expect week.purse == 0
}

test "a reply that waits on the desk gains a postscript" {
  var week = week_where([(:aunt, :hat, :glimpse), (:quill, :hat, :plain)], :aunt, :quill)
  week.post(:aunt, letter_of([(:hat, :excuse(:wasp))]))
  expect week.next_day().is_empty()
  [mail] = week.next_day() else panic("one reply was due")
  some(reply) = mail.reply else panic("it answers a letter")
  expect reply.after.opinion(:hat).is_forgiven() and mail.mind.opinion(:hat).is_resented()
  expect mail.postscripts == [Postscript { informant: :quill, news: :exposed(:hat, :eyewitness) }]
}

test "two different excuses are both exposed" {
  var week = week_where([], :colonel, :quill)
  week.post(:colonel, letter_of([(:hat, :excuse(:wound))]))
  week.post(:quill, letter_of([(:hat, :excuse(:love))]))
  expect week.next_day().flat_map(mail => mail.postscripts.map(postscript => postscript.news))
    == [:exposed(:hat, :other_excuse(:love)), :exposed(:hat, :other_excuse(:wound))]
}

test "a guest who has had no letter writes only about a slander" {
  var week = week_where([(:aunt, :hat, :plain)], :aunt, :quill)
  expect week.next_day().is_empty() and week.opinion(:quill, :hat).is_resented()
  week.post(:aunt, letter_of([(:hat, :blame(:quill))]))
  [note] = week.next_day() else panic("one note was due")
  expect note.reply is none
  expect note.postscripts == [Postscript { informant: :aunt, news: :slandered(:hat) }]
}
