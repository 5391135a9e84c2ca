// The week of letters: what may be posted or asked, when guests meet, and when the answers arrive.
import ./calendar { Day, Diary, Meeting, verdict_day }
import ./enquiries { Enquiry, Finding, Report, Topic }
import ./evening { Evening }
import ./guests { Guest, guest_count }
import ./incidents { Incident }
import ./letters { Excuse, Sentence }
import ./minds { Mind, News, Reaction }
import ./opinions { Opinion, may_become }

pub const trips_per_day = 2
pub const starting_purse = 4
const free_enquiries = 2

// `before` and `after` are the guest's mind on opening the letter and on finishing it.
pub data Reply { reaction: Reaction, before: Mind, after: Mind }
pub data Postscript { informant: Guest, news: News }

// Without a reply, it's a note that a guest was provoked into sending. `mind` is as it was sealed.
pub data Mail { mind: Mind, reply: Reply?, postscripts: List<Postscript> }

pub data Morning { post: List<Mail>, reports: List<Report> }

// What a guest has written and not yet sent.
data Desk { reply: Reply? = none, due: Day = 0, postscripts: List<Postscript> = [] }

pub data Posted { reader: Guest, day: Day, letter: List<Sentence> }

pub type Refusal =
  | week_over
  | no_more_today
  | awaiting_reply
  | too_late_to_ask
  | asked_already
  | too_costly
  | never_happened(Incident)

pub type Week {
  pub readonly evening: Evening,
  pub readonly diary: Diary,
  pub readonly day: Day = 0,
  pub readonly purse: Int = starting_purse,
  pub readonly posted: List<Posted> = [],
  pub readonly asked: List<Enquiry> = [],
  minds: [Mind; guest_count],
  desks: [Desk; guest_count],
}
  claim every guest: Guest { @minds[Int(guest)].guest == guest }

  // A guest resents only what they witnessed, were told or read.
  claim every guest: Guest, incident: Incident { has_grounds(self, guest, incident) }

  // Nobody forgets what they witnessed.
  claim every guest: Guest, incident: Incident {
    if @evening.view(guest, incident) is some(view) {
      @opinion(guest, incident).source == :witnessed(view)
    }
  }

  // Nobody hears that the player blamed someone, unless a letter did.
  claim every guest: Guest {
    every accusation in @minds[Int(guest)].accusations {
      any sent in @posted { minds.accuses(sent.letter, accusation) }
    }
  }

  // Nobody forgets that they have heard so.
  claim every method {
    every guest: Guest {
      every accusation in (old @minds)[Int(guest)].accusations {
        @minds[Int(guest)].accusations.has(accusation)
      }
    }
  }

  // What's forgiven stays forgiven, unless the excuse that the guest believed is exposed.
  claim every method {
    every guest: Guest, incident: Incident {
      may_become((old self).opinion(guest, incident), @opinion(guest, incident))
    }
  }

  // An excuse that's believed stays so until there's cause to expose it, and no longer.
  claim every method {
    every guest: Guest, incident: Incident {
      if (old self).opinion(guest, incident).story is :believed(excuse) {
        is_exposed = has_read_another(old self, self, guest, incident, excuse)
          or has_met_a_doubter(old self, self, guest, incident, excuse)
        @opinion(guest, incident).story == if is_exposed { :exposed } else { :believed(excuse) }
      }
    }
  }

  // A guest only believes an excuse that the player gave them.
  claim every guest: Guest, incident: Incident {
    if @opinion(guest, incident).story is :believed(excuse) {
      was_given(self, guest, incident, excuse)
    }
  }

  // A guest who was given no excuse has none to expose.
  claim every guest: Guest, incident: Incident {
    if @opinion(guest, incident).story is :exposed {
      any excuse: Excuse { was_given(self, guest, incident, excuse) }
    }
  }

  // A player who keeps to one story, of something that nobody saw plainly, is never caught out.
  claim every guest: Guest, incident: Incident, excuse: Excuse {
    if is_watertight(self, incident, excuse) { @opinion(guest, incident).story is not :exposed }
  }

  // A guest's subjects are just what the letters to them have brought up.
  claim every guest: Guest, incident: Incident {
    @minds[Int(guest)].subjects.has(incident) == was_brought_up(self, guest, incident)
  }

  // Gossip that's waiting to be sent is known to both who shared it.
  claim every guest: Guest {
    every postscript in @desks[Int(guest)].postscripts { is_shared(self, guest, postscript) }
  }

  // Every guinea is accounted for.
  claim 0 <= @purse == 4 - @posted.sum(sent => amends_in(sent.letter)) - max(@asked.size - 2, 0)

  // The player's man never makes more than two trips in a day.
  claim every day: Day { trips_on(self, day) <= 2 }

  // Nothing is asked so late that its report would come with the verdict, or after it.
  claim every enquiry in @asked { enquiry.day <= @day and enquiry.day < 5 }

spec fn trips_on(week: Week, day: Day) -> Int {
  week.posted.count(sent => sent.day == day) + week.asked.count(enquiry => enquiry.day == day)
}

spec fn amends_in(letter: [Sentence]) -> Int {
  letter.count(sentence => sentence.gesture is :amends)
}

spec fn has_grounds(week: Week, guest: Guest, incident: Incident) -> Bool {
  opinion = week.opinion(guest, incident)
  match opinion.source {
    none => not opinion.is_resented()
    some(:witnessed(view)) => week.evening.view(guest, incident) == view
    some(:told(teller)) =>
      week.opinion(teller, incident).is_known() and have_met(week, guest, teller)
    some(:read) => was_brought_up(week, guest, incident)
  }
}

spec fn was_brought_up(week: Week, guest: Guest, incident: Incident) -> Bool {
  any sent in week.posted {
    sent.reader == guest and minds.mentions(sent.letter, incident)
  }
}

pub spec fn is_shared(week: Week, writer: Guest, postscript: Postscript) -> Bool {
  minds.both_know(week.mind(writer), week.mind(postscript.informant), postscript.news.incident())
}

spec fn have_met(week: Week, a: Guest, b: Guest) -> Bool {
  any day in 0..week.day { is_between(week.diary[day], a, b) }
}

spec fn is_between(meeting: Meeting, a: Guest, b: Guest) -> Bool {
  (meeting.host == a and meeting.companion == b) or (meeting.host == b and meeting.companion == a)
}

spec fn was_given(week: Week, guest: Guest, incident: Incident, excuse: Excuse) -> Bool {
  any sent in week.posted {
    sent.reader == guest and minds.pleads(sent.letter, incident, excuse)
  }
}

spec fn is_watertight(week: Week, incident: Incident, excuse: Excuse) -> Bool {
  (every guest: Guest { week.evening.view(guest, incident) is not some(:plain) })
    and every sent in week.posted { not minds.contradicts(sent.letter, incident, excuse) }
}

// The two things that can expose an excuse, as a week goes from `before` to `after`.
spec fn has_read_another(
  before: Week,
  after: Week,
  guest: Guest,
  incident: Incident,
  excuse: Excuse,
) -> Bool {
  after.posted.size > before.posted.size
    and after.posted.last() is some(sent)
    and sent.reader == guest
    and minds.contradicts(sent.letter, incident, excuse)
}

spec fn has_met_a_doubter(
  before: Week,
  after: Week,
  guest: Guest,
  incident: Incident,
  excuse: Excuse,
) -> Bool {
  before.day < after.day and any other: Guest {
    is_between(before.diary[before.day], guest, other)
      and minds.gives_away(before.opinion(other, incident), excuse)
  }
}

// Whether a report covers the whole of its topic, and is right about each part.
spec fn is_true_report(week: Week, report: Report) -> Bool {
  chain = week.evening.chain
  findings = report.findings
  match report.topic {
    :guest(guest) => findings.size == chain.size
      and every at in 0..chain.size { is_true_finding(week, findings[at], guest, chain[at]) }
    :incident(incident) => findings.size == 5
      and every guest: Guest { is_true_finding(week, findings[Int(guest)], guest, incident) }
  }
}

spec fn is_true_finding(week: Week, finding: Finding, guest: Guest, incident: Incident) -> Bool {
  finding.guest == guest
    and finding.incident == incident
    and (finding.knowledge == :plain_view) == (week.evening.view(guest, incident) is some(:plain))
    and (finding.knowledge == :unaware) == (week.opinion(guest, incident).source is none)
}

// How many days a guest takes to answer.
pub table delay(guest: Guest) -> Int {
  :colonel or :quill => 1
  :bishop or :aunt   => 2
  :duchess           => 3
}

pub fn Week.new(take evening: Evening, take diary: Diary) -> Week {
  minds = [
    Mind(:duchess, evening),
    Mind(:colonel, evening),
    Mind(:bishop, evening),
    Mind(:aunt, evening),
    Mind(:quill, evening),
  ]

  Week { evening, diary, minds, desks: [Desk {}, Desk {}, Desk {}, Desk {}, Desk {}] }
}

pub fn Week.of_seed(seed: Int) -> Week {
  // The Duchess never starts the week knowing all that happened.
  claim any incident in result.evening.chain { not result.opinion(:duchess, incident).is_known() }

  Week(Evening(seed), calendar.draw_diary(seed))
}

pub fn Week.mind(self, guest: Guest) -> read Mind { @minds[Int(guest)] }

pub fn Week.opinion(self, guest: Guest, incident: Incident) -> Opinion {
  @minds[Int(guest)].opinion(incident)
}

pub fn Week.is_over(self) -> Bool { @day == verdict_day }
pub fn Week.is_awaiting(self, guest: Guest) -> Bool { @desks[Int(guest)].reply is not none }
pub fn Week.has_written(self, guest: Guest) -> Bool { @posted.any(sent => sent.reader == guest) }

pub fn Week.trips_left(self) -> Int {
  trips_per_day
    - @posted.count(sent => sent.day == @day)
    - @asked.count(enquiry => enquiry.day == @day)
}

// A report that came with the verdict would be of no use.
pub fn Week.is_too_late_to_ask(self) -> Bool { @day + 1 >= verdict_day }

// What the next enquiry costs, in guineas.
pub fn Week.enquiry_cost(self) -> Int {
  if @asked.size < free_enquiries { 0 } else { 1 }
}

// The day on which a letter that's posted now would be answered.
pub fn Week.reply_day(self, guest: Guest) -> Day { min(@day + delay(guest), verdict_day) }

pub fn Week.refusal(self, reader: Guest, letter: [Sentence]) -> Refusal? {
  // The post takes every letter that keeps to the rules, and no other.
  claim (result is none)
    == (@day < 6
      and trips_on(self, @day) < 2
      and @desks[Int(reader)].reply is none
      and amends_in(letter) <= @purse
      and every sentence in letter { @evening.chain.has(sentence.incident) })

  if @is_over() { return :week_over }
  if @trips_left() <= 0 { return :no_more_today }
  if @is_awaiting(reader) { return :awaiting_reply }
  if letters.cost(letter) > @purse { return :too_costly }
  invented = try letter.first_where(sentence => not @evening.chain.has(sentence.incident))
  :never_happened(invented.incident)
}

// A letter goes by hand, so it's read before that afternoon's meeting.
pub fn Week.post(edit self, reader: Guest, letter: [Sentence]) {
  claim fails == ((old self).refusal(reader, letter) is not none)
  claim if fails { identical(self, old self) }
  claim if succeeds {
    @posted == old @posted + [Posted { reader, day: @day, letter }]
  }

  claim if succeeds {
    @desks[Int(reader)].reply is some(reply) and every sentence in letter {
      reply.reaction.remarks.any(remark => remark.sentence == sentence)
    }
  }

  // The reader now knows of all that it mentions.
  claim if succeeds {
    every sentence in letter { @opinion(reader, sentence.incident).is_known() }
  }

  // No reply that's waiting is lost.
  claim every guest: Guest {
    if (old self).is_awaiting(guest) { identical(@desks[Int(guest)], (old @desks)[Int(guest)]) }
  }

  // Nor is any enquiry.
  claim @asked == old @asked and @day == old @day

  // Nobody else answers the letter, or is moved by it.
  claim every guest: Guest {
    guest == reader
      or (identical(@desks[Int(guest)], (old @desks)[Int(guest)])
        and identical(@minds[Int(guest)], (old @minds)[Int(guest)]))
  }

  if @refusal(reader, letter) is some(reason) { fail reason }
  due = @reply_day(reader)
  @purse -= letters.cost(letter)
  @posted.push(Posted { reader, day: @day, letter })
  edit mind = @minds[Int(reader)]
  before = copy mind
  reaction = mind.read_letter(letter)
  @desks[Int(reader)] = Desk { reply: Reply { reaction, before, after: mind }, due }
}

// Sends the player's man below stairs. He reports the next morning.
pub fn Week.ask(edit self, topic: Topic) {
  // He takes every enquiry that keeps to the rules, and no other.
  claim succeeds
    == (@day < 5
      and trips_on(old self, @day) < 2
      and not (old @asked).has(Enquiry { topic, day: @day })
      and ((old @asked).size < 2 or old @purse >= 1)
      and (if topic is :incident(incident) { @evening.chain.has(incident) }))

  claim if fails { identical(self, old self) }
  claim if succeeds { @asked == old @asked + [Enquiry { topic, day: @day }] }

  // Asking moves no guest, and touches no letter.
  claim identical(self, Week { ..old self, purse: @purse, asked: @asked })

  enquiry = Enquiry { topic, day: @day }
  if @is_too_late_to_ask() { fail Refusal.too_late_to_ask }
  if @trips_left() <= 0 { fail Refusal.no_more_today }
  if @asked.has(enquiry) { fail Refusal.asked_already }
  if @enquiry_cost() > @purse { fail Refusal.too_costly }
  if topic is :incident(incident) and not @evening.chain.has(incident) {
    fail Refusal.never_happened(incident)
  }

  @purse -= @enquiry_cost()
  @asked.push(enquiry)
}

fn Week.report(self, topic: Topic) -> Report {
  claim result.topic == topic and result.day == @day and is_true_report(self, result)

  findings = match topic {
    :guest(guest) => @evening.chain.map(incident => enquiries.finding(@mind(guest), incident))
    :incident(incident) => Guest.all.map(guest => enquiries.finding(@mind(guest), incident))
  }

  Report { topic, day: @day, findings }
}

// Holds the afternoon's meeting, and returns what the next morning brings.
pub fn Week.next_day(edit self) -> Morning {
  require not @is_over()

  // Gossip is never made up: whatever a guest learns, another guest already knew.
  claim every guest: Guest, incident: Incident {
    if not (old self).opinion(guest, incident).is_known() and @opinion(guest, incident).is_known() {
      @opinion(guest, incident).source is some(:told(teller))
        and (old self).opinion(teller, incident).is_known()
    }
  }

  // The two who meet each hear all the blame that the other has kept.
  claim every guest: Guest, other: Guest {
    if is_between(@diary[old @day], guest, other) {
      every accusation in (old @minds)[Int(other)].accusations {
        @minds[Int(guest)].accusations.has(accusation)
      }
    }
  }

  // No reply is outstanding at the verdict.
  claim if @is_over() {
    every guest: Guest { not @is_awaiting(guest) }
  }

  // A reply is either delivered or still waiting, and never both.
  claim every guest: Guest {
    if (old @desks)[Int(guest)].reply is some(reply) {
      if @is_awaiting(guest) {
        identical(@desks[Int(guest)].reply, some(reply))
          and not result.post.any(mail => mail.mind.guest == guest)
      } else {
        result.post.any(mail => mail.mind.guest == guest and identical(mail.reply, some(reply)))
      }
    }
  }

  // No reply comes twice, or without a letter.
  claim every guest: Guest { result.post.count(mail => mail.mind.guest == guest) <= 1 }

  claim every mail in result.post {
    identical(mail.reply, (old @desks)[Int(mail.mind.guest)].reply)
  }

  claim every guest: Guest { (old self).is_awaiting(guest) or not @is_awaiting(guest) }

  // The post shows its writers as they are, and gossip that both of its sharers know of.
  claim every mail in result.post {
    identical(mail.mind, @minds[Int(mail.mind.guest)])
      and every postscript in mail.postscripts { is_shared(self, mail.mind.guest, postscript) }
  }

  // Each of the day's enquiries gets one true report, in the order that they were made.
  spec made = (old @asked).filter(enquiry => enquiry.day == old @day)
  claim @day == old @day + 1 and @asked == old @asked and result.reports.size == made.size
  claim every at, report in result.reports {
    report.topic == made[at].topic and report.day == @day and is_true_report(self, report)
  }

  pending = @asked.filter(enquiry => enquiry.day == @day)
  @spend_afternoon()
  var post = List<Mail>()
  for at, guest in Guest.all {
    invariant every sender: Guest {
      post.count(mail => mail.mind.guest == sender) <= if Int(sender) < at { 1 } else { 0 }
    }

    invariant every sender: Guest {
      Int(sender) < at or identical(@desks[Int(sender)].reply, (old @desks)[Int(sender)].reply)
    }

    edit desk = @desks[Int(guest)]
    is_ready = if desk.reply is none { not desk.postscripts.is_empty() } else { desk.due <= @day }
    if is_ready {
      Desk { reply, postscripts, .. } = replace(edit desk, Desk {})
      post.push(Mail { mind: @minds[Int(guest)], reply, postscripts })
    }
  }

  Morning { post, reports: pending.map(enquiry => @report(enquiry.topic)) }
}

// Ends the day. Each listens to the other as they were on arriving, so it doesn't matter who speaks
// first.
fn Week.spend_afternoon(edit self) {
  require not @is_over()

  // These three claims repeat some of `next_day`'s, since the meeting is what makes those true.
  // Each saves its proof a long search through this function.
  claim @day == old @day + 1

  // A guest learns nothing but what another already knew.
  claim every guest: Guest, incident: Incident {
    source = @opinion(guest, incident).source
    source == (old self).opinion(guest, incident).source
      or (source is some(:told(teller)) and (old self).opinion(teller, incident).is_known())
  }

  // Each hears all the blame that the other has kept.
  claim every guest: Guest, other: Guest {
    if is_between(@diary[old @day], guest, other) {
      every accusation in (old @minds)[Int(other)].accusations {
        @minds[Int(guest)].accusations.has(accusation)
      }
    }
  }

  // Nobody who comes to the meeting can give a watertight story away, which is why the week's claim
  // that it's never exposed still holds afterward.
  prove every guest: Guest, incident: Incident, excuse: Excuse {
    opinion = @opinion(guest, incident)
    if is_watertight(self, incident, excuse) {
      not opinion.saw_plainly()
        and (opinion.story is :unexcused or opinion.story == :believed(excuse))
    }
  }

  meeting = @diary[@day]
  @day += 1
  host = copy @minds[Int(meeting.host)]
  companion = copy @minds[Int(meeting.companion)]
  host_news = @minds[Int(meeting.host)].listen_to(companion)
  companion_news = @minds[Int(meeting.companion)].listen_to(host)
  @jot_down(meeting.host, meeting.companion, host_news)
  @jot_down(meeting.companion, meeting.host, companion_news)
}

// Only a slander will make a guest write first.
fn Week.jot_down(edit self, guest: Guest, informant: Guest, all_news: [News]) {
  proved require every news in all_news { is_shared(self, guest, Postscript { informant, news }) }

  for news in all_news {
    if news is :slandered(_) or @has_written(guest) {
      @desks[Int(guest)].postscripts.push(Postscript { informant, news })
    }
  }
}
