// How a guest takes a letter, and what happens when two of them compare notes.
import ./evening { Evening, chain_size }
import ./guests { Guest }
import ./incidents { Incident, incident_count }
import ./letters { Excuse, Gesture, Sentence }
import ./opinions { Opinion, Points, Source, Story, exposure_costs, left_by_admission, may_become }

// What any sentence is worth when it works, and what it's worth when it flatters a weakness.
const usual_relief: Points = 2
const flattering_relief: Points = 3

// What a confession adds to an offense that the guest had missed. If a spare excuse could mend
// it, a player could guess wrong for nothing, and it wouldn't matter who saw what.
const shock = 5

// How many incidents the Duchess will have brought up with her.
const patience = chain_size - 1

pub data Accusation { incident: Incident, scapegoat: Guest }

pub type Mind {
  pub readonly guest: Guest,
  opinions: [Opinion; incident_count],
  pub readonly sentences: List<Sentence> = [],  // Everything that the guest has read.
  pub readonly accusations: List<Accusation> = [],
  // What they've read about, in order of first mention.
  pub readonly subjects: List<Incident> = [],
}
  claim every method {
    @guest == old @guest and every incident: Incident {
      may_become((old @opinions)[Int(incident)], @opinions[Int(incident)])
    }
  }

  // No accusation is forgotten.
  claim every method {
    every accusation in old @accusations { @accusations.has(accusation) }
  }

  // Nobody has read of an incident, or heard blame for it, without knowing of it.
  claim every incident in @subjects { @opinions[Int(incident)].is_known() }
  claim every accusation in @accusations { @opinions[Int(accusation.incident)].is_known() }

  // Nothing mends an incident until a letter brings it up, and nothing mends the last straw.
  claim every incident: Incident {
    opinion = @opinions[Int(incident)]
    if opinion.is_known() and not @subjects.has(incident) { opinion.grudge >= 2 }
  }

  claim if @guest == :duchess and @subjects.size > 5 { @opinions[Int(@subjects[5])].grudge >= 2 }
  claim every at in 0..@subjects.size { not @subjects[..at].has(@subjects[at]) }

  // No excuse is believed for what hasn't been brought up, or for the last straw.
  claim every incident: Incident {
    @subjects.has(incident) or @opinions[Int(incident)].story is :unexcused
  }

  claim if @guest == :duchess and @subjects.size > 5 {
    @opinions[Int(@subjects[5])].story is :unexcused
  }

// How one sentence went down.
pub type Reception =
  | accepted
  | flattering    // It was the guest's favorite excuse, or blamed their enemy.
  | needless      // The incident had been forgiven already.
  | repeated      // The guest has had this before, so it does nothing.
  | seen_through  // The guest had a plain view, and knows better.
  | contradicted  // The guest had been given another excuse.
  | distrusted    // An earlier excuse was exposed.
  | affronted     // It blamed its own reader.
  | unheeded      // It was about the last straw.

pub data Remark { sentence: Sentence, reception: Reception }
pub data Reaction { remarks: List<Remark>, omissions: List<Incident> }

pub table favorite_excuse(guest: Guest) -> Excuse? {
  :duchess => none
  :colonel => :wound
  :bishop  => :wasp
  :aunt    => :fever
  :quill   => :love
}

pub table enemy(guest: Guest) -> Guest {
  :duchess => :quill
  :quill   => :colonel
  :colonel => :bishop
  :bishop  => :aunt
  :aunt    => :duchess
}

// The Duchess takes the trousers personally, since the bow was to her.
fn offense(guest: Guest, incident: Incident) -> Int {
  claim 2 <= result <= 4

  if (incident.owner else :duchess) == guest { 4 } else { 2 }
}

pub fn mentions(letter: [Sentence], incident: Incident) -> Bool {
  letter.any(sentence => sentence.incident == incident)
}

// Whether any sentence admits the incident, blames someone for it or makes amends for it.
fn deals_with(sentences: [Sentence], incident: Incident) -> Bool {
  sentences.any(sentence => sentence.incident == incident and sentence.gesture is not :excuse(_))
}

pub spec fn accuses(letter: [Sentence], accusation: Accusation) -> Bool {
  any sentence in letter {
    sentence.incident == accusation.incident and sentence.gesture == :blame(accusation.scapegoat)
  }
}

pub spec fn pleads(letter: [Sentence], incident: Incident, excuse: Excuse) -> Bool {
  any sentence in letter {
    sentence.incident == incident and sentence.gesture == :excuse(excuse)
  }
}

pub spec fn contradicts(letter: [Sentence], incident: Incident, excuse: Excuse) -> Bool {
  any sentence in letter {
    sentence.incident == incident and sentence.gesture is :excuse(other) and other != excuse
  }
}

// Whether meeting a guest with this opinion would show the excuse to be false.
pub spec fn gives_away(theirs: Opinion, excuse: Excuse) -> Bool {
  theirs.source is some(:witnessed(:plain))
    or (theirs.story is :believed(other) and other != excuse)
    or theirs.story is :exposed
}

spec fn after_meeting(story: Story, theirs: Opinion) -> Story {
  if story is :believed(excuse) and gives_away(theirs, excuse) { :exposed } else { story }
}

// All that a letter can do to its reader's story of one incident.
pub spec fn follows_from(letter: [Sentence], incident: Incident, was: Opinion, now: Story) -> Bool {
  match (was.story, now) {
    (:believed(excuse), _) => now
      == if contradicts(letter, incident, excuse) { :exposed } else { was.story }
    (:exposed, _) => now is :exposed
    (:unexcused, :unexcused) => true
    (:unexcused, :believed(excuse)) => pleads(letter, incident, excuse)
    (:unexcused, :exposed) => any excuse: Excuse {
      pleads(letter, incident, excuse)
        and (was.source is some(:witnessed(:plain)) or contradicts(letter, incident, excuse))
    }
  }
}

pub fn Mind.new(guest: Guest, evening: Evening) -> Mind {
  claim result.guest == guest and result.sentences.is_empty() and result.accusations.is_empty()
  claim every incident: Incident {
    result.opinion(incident).source
      == evening.view(guest, incident).map(view => Source.witnessed(view))
  }

  claim every incident: Incident { result.opinion(incident).story is :unexcused }

  var opinions = [Opinion(); incident_count]
  for incident in Incident.all {
    if evening.view(guest, incident) is some(view) {
      opinions[Int(incident)].learn(:witnessed(view), offense(guest, incident))
    }
  }

  Mind { guest, opinions }
}

pub fn Mind.opinion(self, incident: Incident) -> Opinion { @opinions[Int(incident)] }

pub fn Mind.is_slandered(self) -> Bool {
  @accusations.any(accusation => accusation.scapegoat == @guest)
}

// The incident that was one too many, and that nothing will mend.
pub fn Mind.last_straw(self) -> Incident? {
  if @guest == :duchess { @subjects.get(patience) } else { none }
}

pub fn Mind.read_letter(edit self, letter: [Sentence]) -> Reaction {
  // Every sentence is answered.
  claim every sentence in letter { result.remarks.any(remark => remark.sentence == sentence) }

  // The letter's incidents join the earlier subjects, and no others do.
  claim every incident in old @subjects { @subjects.has(incident) }
  claim every sentence in letter { @subjects.has(sentence.incident) }
  claim every incident in @subjects { (old @subjects).has(incident) or mentions(letter, incident) }

  // The guest learns nothing but what the letter says.
  claim every incident: Incident {
    @opinion(incident).source == (old self).opinion(incident).source
      or (@opinion(incident).source is some(:read) and mentions(letter, incident))
  }

  claim every accusation in @accusations {
    (old @accusations).has(accusation) or accuses(letter, accusation)
  }

  // Blame is kept to be passed on, believed or not, if it's for something that wasn't yet forgiven.
  claim every accusation: Accusation {
    is_heeded =
      accusation.scapegoat == @guest or not (old self).opinion(accusation.incident).is_forgiven()
    if is_heeded and accuses(letter, accusation) { @accusations.has(accusation) }
  }

  // Blame of someone else goes no further, if it's for something that was forgiven and stays so.
  claim every accusation in @accusations {
    was = (old self).opinion(accusation.incident)
    if was.is_forgiven() and @opinion(accusation.incident).story == was.story {
      accusation.scapegoat == @guest or (old @accusations).has(accusation)
    }
  }

  claim every incident: Incident {
    follows_from(letter, incident, (old self).opinion(incident), @opinion(incident).story)
  }

  on_opening = @opinions
  var remarks = List<Remark>()
  weighed = letter.sorted_by(each_one => weighing_order(each_one.gesture))
  prove every sentence in weighed { letter.has(sentence) }
  prove every sentence in letter { weighed.has(sentence) }
  for at, sentence in weighed {
    invariant every earlier in weighed[..at] { remarks.any(remark => remark.sentence == earlier) }
    invariant every incident: Incident {
      follows_from(weighed[..at], incident, on_opening[Int(incident)], @opinion(incident).story)
    }

    invariant every accusation: Accusation {
      is_heeded =
        accusation.scapegoat == @guest or not on_opening[Int(accusation.incident)].is_forgiven()
      if is_heeded and accuses(weighed[..at], accusation) { @accusations.has(accusation) }
    }

    invariant every accusation in @accusations {
      (old @accusations).has(accusation) or accuses(letter, accusation)
    }

    invariant every earlier in weighed[..at] { @subjects.has(earlier.incident) }
    invariant every incident in @subjects {
      (old @subjects).has(incident) or mentions(letter, incident)
    }

    invariant every incident: Incident {
      @opinion(incident).source == (old self).opinion(incident).source
        or (@opinion(incident).source is some(:read) and mentions(letter, incident))
    }

    is_settled = @opinion(sentence.incident).is_settled_since(on_opening[Int(sentence.incident)])
    reception = @read_sentence(sentence, is_settled)
    remarks.push(Remark { sentence, reception })
  }

  Reaction { remarks, omissions: @weigh_omissions(letter) }
}

// A letter counts against each incident that none has yet dealt with. The guest bristles at once,
// unless an excuse covers it, and then the omission is saved up in case that excuse is exposed.
// Returns those that the guest bristles at, and this letter doesn't name.
fn Mind.weigh_omissions(edit self, letter: [Sentence]) -> List<Incident> {
  claim every incident: Incident {
    was = (old self).opinion(incident)
    @opinion(incident).source == was.source and @opinion(incident).story == was.story
  }

  var omissions = List<Incident>()
  for incident in Incident.all {
    edit opinion = @opinions[Int(incident)]
    if not opinion.is_known() or deals_with(@sentences, incident) { continue }
    if mentions(@sentences, incident) and opinion.story is not :exposed {
      opinion.spare_omission()
    } else {
      opinion.bristle()
      if not mentions(letter, incident) { omissions.push(incident) }
    }
  }

  omissions
}

// Stories are weighed first, so that an admission which happens to come before a lie can't hide it.
table weighing_order(gesture: Gesture) -> Int {
  :excuse(_) => 0
  :blame(_)  => 1
  :admit     => 2
  :amends    => 3
}

// `is_settled` says that the incident was forgiven before this letter came, and has stayed so.
fn Mind.read_sentence(edit self, sentence: Sentence, is_settled: Bool) -> Reception {
  claim every incident: Incident {
    follows_from([sentence], incident, (old self).opinion(incident), @opinion(incident).story)
  }

  claim if sentence.gesture is :blame(scapegoat) and (scapegoat == @guest or not is_settled) {
    @accusations.has(Accusation { incident: sentence.incident, scapegoat })
  }

  claim every incident: Incident {
    exposure_costs((old self).opinion(incident), @opinion(incident))
  }

  // An admission leaves just what that claim supposes.
  claim if sentence.gesture is :admit and not is_settled and @last_straw() != sentence.incident {
    was = (old self).opinion(sentence.incident)
    if was.is_known() { @opinion(sentence.incident).grudge == left_by_admission(was) }
  }

  incident = sentence.incident
  is_stale = @sentences.any(earlier => earlier.gesture == sentence.gesture)
  @sentences.push(sentence)
  @opinions[Int(incident)].learn(:read, offense(@guest, incident) + shock)
  @subjects.push_unique(incident)
  is_last_straw = @last_straw() == incident
  edit opinion = @opinions[Int(incident)]
  match sentence.gesture {
    :excuse(_) | :admit | :amends if is_last_straw => :unheeded
    :excuse(excuse) => weigh_excuse(edit opinion, @guest, incident, excuse, is_stale)
    :blame(scapegoat) if scapegoat == @guest => {
      @accusations.push_unique(Accusation { incident, scapegoat })
      :affronted
    }
    _ if is_settled => :needless
    :blame(scapegoat) => {
      @accusations.push_unique(Accusation { incident, scapegoat })
      if is_last_straw { return :unheeded }
      weigh_blame(edit opinion, scapegoat == enemy(@guest), is_stale)
    }
    :admit if opinion.is_admitted => :repeated
    :admit => {
      opinion.accept_admission(usual_relief)
      :accepted
    }
    :amends => {
      opinion.soften(usual_relief)
      :accepted
    }
  }
}

fn weigh_excuse(
  edit opinion: Opinion,
  guest: Guest,
  incident: Incident,
  excuse: Excuse,
  is_stale: Bool,
) -> Reception {
  match opinion.story {
    :exposed => :distrusted
    :believed(earlier) if earlier == excuse => :repeated
    :believed(_) => {
      opinion.expose(offense(guest, incident))
      :contradicted
    }
    :unexcused if not opinion.is_resented() => :needless
    :unexcused if opinion.saw_plainly() => {
      opinion.expose(offense(guest, incident))
      :seen_through
    }
    :unexcused if is_stale => :repeated
    :unexcused if excuse == favorite_excuse(guest) => {
      opinion.believe(excuse, flattering_relief)
      :flattering
    }
    :unexcused => {
      opinion.believe(excuse, usual_relief)
      :accepted
    }
  }
}

// People will believe anything of an enemy, even against their own eyes.
fn weigh_blame(edit opinion: Opinion, is_enemy: Bool, is_stale: Bool) -> Reception {
  if is_stale {
    :repeated
  } else if is_enemy {
    opinion.soften(flattering_relief)
    :flattering
  } else if opinion.saw_plainly() {
    opinion.bristle()
    :seen_through
  } else {
    opinion.soften(usual_relief)
    :accepted
  }
}

// What a guest takes away from a conversation.
pub type News = learned(Incident) | exposed(Incident, Disproof) | slandered(Incident)

pub fn News.incident(self) -> Incident {
  match self {
    :learned(incident) | :exposed(incident, _) | :slandered(incident) => incident
  }
}

// How the other guest gave an excuse away.
pub type Disproof = eyewitness | other_excuse(Excuse) | warning

// Guests keep quiet about what they've forgiven, unless there's an accusation to pass on.
fn Mind.brings_up(self, incident: Incident) -> Bool {
  opinion = @opinion(incident)
  is_juicy = @accusations.any(accusation => accusation.incident == incident)
  opinion.is_resented() or (opinion.is_known() and is_juicy)
}

fn disproof(excuse: Excuse, theirs: Opinion) -> Disproof? {
  if theirs.saw_plainly() { return :eyewitness }
  match theirs.story {
    :believed(other) => if other == excuse { none } else { :other_excuse(other) }
    :exposed => :warning
    :unexcused => none
  }
}

pub spec fn both_know(one: Mind, other: Mind, incident: Incident) -> Bool {
  one.opinion(incident).is_known() and other.opinion(incident).is_known()
}

// One side of a conversation.
pub fn Mind.listen_to(edit self, other: Mind) -> List<News> {
  // The guest learns nothing but what the other knows.
  claim every incident: Incident {
    @opinion(incident).source == (old self).opinion(incident).source
      or (@opinion(incident).source == :told(other.guest) and other.opinion(incident).is_known())
  }

  claim every accusation in @accusations {
    (old @accusations).has(accusation) or other.accusations.has(accusation)
  }

  // All the blame that the other has read or heard is passed on.
  claim every accusation in other.accusations { @accusations.has(accusation) }

  // An excuse is exposed just if the other gives it away.
  claim every incident: Incident {
    @opinion(incident).story
      == after_meeting((old self).opinion(incident).story, other.opinion(incident))
  }

  claim every incident: Incident {
    exposure_costs((old self).opinion(incident), @opinion(incident))
  }

  // Both now know of whatever the news is about.
  claim every item in result { both_know(self, other, item.incident()) }

  var news = List<News>()
  for at, incident in Incident.all {
    invariant every topic: Incident {
      story = (old self).opinion(topic).story
      @opinion(topic).story
        == if Int(topic) < at { after_meeting(story, other.opinion(topic)) } else { story }
    }

    invariant every topic: Incident {
      was = (old self).opinion(topic)
      if Int(topic) < at { exposure_costs(was, @opinion(topic)) } else { @opinion(topic) == was }
    }

    invariant every accusation in other.accusations {
      Int(accusation.incident) >= at or @opinion(accusation.incident).is_known()
    }

    invariant every item in news { both_know(self, other, item.incident()) }

    edit opinion = @opinions[Int(incident)]
    if not opinion.is_known() and other.brings_up(incident) {
      opinion.learn(:told(other.guest), offense(@guest, incident))
      news.push(:learned(incident))
    } else if opinion.story is :believed(excuse)
        and disproof(excuse, other.opinion(incident)) is some(reason) {
      opinion.expose(offense(@guest, incident))
      news.push(:exposed(incident, reason))
    }
  }

  for accusation in other.accusations {
    if @accusations.has(accusation) { continue }
    @accusations.push(accusation)
    if accusation.scapegoat == @guest { news.push(:slandered(accusation.incident)) }
  }

  news
}
