// A plain version of the whole week, written from NOTES.md and README.md. It shares the game's
// types, but none of its rules, numbers or helpers, so that one slip can't change both.
import ./calendar { Meeting }
import ./enquiries { Finding, Knowledge, Report, Topic }
import ./evening { Evening }
import ./guests { Guest }
import ./incidents { Incident }
import ./letters { Excuse, Sentence }
import ./minds { Accusation, Disproof, News, Reaction, Reception, Remark }
import ./opinions { Source, Story }
import ./verdicts { Ending, Mood }
import ./weeks { Postscript, Refusal }

pub data Feeling {
  source: Source? = none,
  grudge: Int = 0,
  story: Story = :unexcused,
  is_admitted: Bool = false,
  credit: Int = 0,  // What the excuse and the admission really took off.
}

pub data Person {
  guest: Guest,
  feelings: Map<Incident, Feeling> = Map.of(Incident.all, incident => (incident, Feeling {})),
  has_read: List<Sentence> = [],
  finished: List<List<Sentence>> = [],  // The letters that have been read to the end.
  rumors: List<Accusation> = [],
  posted_on: List<Int> = [],
  reaction: Reaction? = none,
  postscripts: List<Postscript> = [],
}

pub data Delivery { sender: Guest, reaction: Reaction?, postscripts: List<Postscript> }

pub data Model {
  evening: Evening,
  diary: List<Meeting>,
  people: List<Person>,
  day: Int = 0,
  asked_today: List<Topic> = [],
  reports: List<Report> = [],
  beer: Int = 0,
}

data Character { own: List<Incident>, favorite: Excuse?, enemy: Guest, delay: Int }

table character(guest: Guest) -> Character {
  :duchess => Character { own: [:trousers, :bust, :train], favorite: none, enemy: :quill, delay: 3 }
  :colonel => Character { own: [:trifle, :punch], favorite: :wound, enemy: :bishop, delay: 1 }
  :bishop  => Character { own: [:hat, :orchid], favorite: :wasp, enemy: :aunt, delay: 2 }
  :aunt    => Character { own: [:pug, :shawl], favorite: :fever, enemy: :duchess, delay: 2 }
  :quill   => Character { own: [:sonnets, :harp], favorite: :love, enemy: :colonel, delay: 1 }
}

pub fn Model.new(evening: Evening, diary: [Meeting]) -> Model {
  var people = Guest.all.map(guest => Person { guest })
  for seen in evening.sightings {
    people[Int(seen.guest)].find_out(seen.incident, :witnessed(seen.view))
  }

  Model { evening, diary, people }
}

pub fn Model.purse(self) -> Int {
  4 - @beer - @people.sum(person => person.has_read.count(sentence => sentence.gesture == :amends))
}

pub fn Model.trips_left(self) -> Int {
  2 - @people.count(person => person.posted_on.has(@day)) - @asked_today.size
}

pub fn Model.is_asking_free(self) -> Bool { @reports.size + @asked_today.size < 2 }

// Returns why the enquiry wasn't made, if it wasn't.
pub fn Model.ask(edit self, topic: Topic) -> Refusal? {
  if @day >= 5 { return :too_late_to_ask }
  if @trips_left() == 0 { return :no_more_today }
  if @asked_today.has(topic) { return :asked_already }
  if not @is_asking_free() and @purse() == 0 { return :too_costly }
  if topic is :incident(incident) and not @evening.chain.has(incident) {
    return :never_happened(incident)
  }

  if not @is_asking_free() { @beer += 1 }
  @asked_today.push(topic)
  none
}

fn Model.report(self, topic: Topic) -> Report {
  var findings = List<Finding>()
  for person in @people {
    for incident in @evening.chain {
      if topic != :guest(person.guest) and topic != :incident(incident) { continue }
      knowledge: Knowledge = match person.feelings[incident].source {
        some(:witnessed(:plain)) => :plain_view
        some(:witnessed(:glimpse)) | some(:told(_)) | some(:read) => :knows
        none => :unaware
      }

      findings.push(Finding { guest: person.guest, incident, knowledge })
    }
  }

  Report { topic, day: @day, findings }
}

// Returns why the letter wasn't sent, if it wasn't.
pub fn Model.post(edit self, reader: Guest, letter: [Sentence]) -> Refusal? {
  if @day == 6 { return :week_over }
  if @trips_left() == 0 { return :no_more_today }
  if @people[Int(reader)].reaction is not none { return :awaiting_reply }
  if letter.count(sentence => sentence.gesture == :amends) > @purse() { return :too_costly }
  for sentence in letter {
    if not @evening.chain.has(sentence.incident) { return :never_happened(sentence.incident) }
  }

  @people[Int(reader)].posted_on.push(@day)
  @people[Int(reader)].read_letter(letter)
  none
}

pub fn Model.next_day(edit self) -> List<Delivery> {
  Meeting { host, companion, .. } = @diary[@day]
  on_arriving = copy @people
  @people[Int(host)].hear(on_arriving[Int(companion)])
  @people[Int(companion)].hear(on_arriving[Int(host)])
  @day += 1
  for topic in replace(edit @asked_today, []) { @reports.push(@report(topic)) }
  var post = List<Delivery>()
  for edit person in @people {
    is_due = if person.reaction is none {
      not person.postscripts.is_empty()
    } else {
      @day == 6 or person.posted_on.last() == @day - character(person.guest).delay
    }

    if not is_due { continue }
    postscripts = replace(edit person.postscripts, [])
    post.push(Delivery { sender: person.guest, reaction: person.reaction.take(), postscripts })
  }

  post
}

pub fn Model.ending(self) -> Ending {
  duchess = @people[0].invites()
  match @people[1..].count(person => person.invites()) {
    4 if duchess => :triumph
    2..=4 => if duchess { :invited } else { :only_the_county }
    else => if duchess { :only_the_duchess } else { :exile }
  }
}

pub fn Person.invites(self) -> Bool { @mood() is :warm | :civil }

pub fn Person.mood(self) -> Mood {
  if @rumors.any(rumor => rumor.scapegoat == @guest) { return :furious }
  match @feelings.values().sum(feeling => feeling.grudge) {
    0 => :warm
    1 => :civil
    2..=4 => :cold
    else => :furious
  }
}

fn Person.cost(self, incident: Incident) -> Int {
  if character(@guest).own.has(incident) { 4 } else { 2 }
}

fn Person.find_out(edit self, incident: Incident, source: Source) {
  grudge = @cost(incident) + if source == :read { 5 } else { 0 }
  @feelings[incident] = Feeling { source, grudge }
}

// The positions of the letters from the first with an excuse for the incident, stopping before the
// first that admits it, blames anyone for it or makes amends for it.
fn Person.evasions(self, incident: Incident) -> List<Int> {
  var counted = List<Int>()
  for at, letter in @finished {
    about_it = letter.filter(sentence => sentence.incident == incident)
    if about_it.any(sentence => sentence.gesture is :admit | :blame(_) | :amends) { break }
    if not about_it.is_empty() or not counted.is_empty() { counted.push(at) }
  }

  counted
}

fn Person.expose(edit self, incident: Incident) {
  was = @feelings[incident]
  grudge = max(was.grudge + was.credit, @cost(incident)) + 1 + @evasions(incident).size
  @feelings[incident] = Feeling { source: was.source, grudge, story: :exposed }
}

// A sentence that works.
fn Person.relent(edit self, sentence: Sentence, flatters: Bool = false) -> Reception {
  edit feeling = @feelings[sentence.incident]
  left = max(feeling.grudge - if flatters { 3 } else { 2 }, 0)
  if sentence.gesture is :excuse(_) | :admit { feeling.credit += feeling.grudge - left }
  feeling.grudge = left
  if flatters { :flattering } else { :accepted }
}

fn Person.read_letter(edit self, letter: [Sentence]) {
  var forgiven = Incident.all.filter(incident => {
    @feelings[incident].source is not none and @feelings[incident].grudge == 0
  })

  var remarks = List<Remark>(), omissions = List<Incident>()
  in_order = letter.filter(sentence => sentence.gesture is :excuse(_))
    + letter.filter(sentence => sentence.gesture is :blame(_))
    + letter.filter(sentence => sentence.gesture is :admit)
    + letter.filter(sentence => sentence.gesture is :amends)
  for sentence in in_order {
    reception = @read_sentence(sentence, forgiven.has(sentence.incident))
    remarks.push(Remark { sentence, reception })
    forgiven.retain(incident => @feelings[incident].grudge == 0)
  }

  @finished.push(letter)
  for incident in Incident.all {
    if @feelings[incident].story == :exposed and @evasions(incident).has(@finished.size - 1) {
      @feelings[incident].grudge += 1
      if letter.all(sentence => sentence.incident != incident) { omissions.push(incident) }
    }

    is_mentioned = @has_read.any(sentence => sentence.incident == incident)
    if is_mentioned or @feelings[incident].grudge == 0 { continue }
    @feelings[incident].grudge += 1
    omissions.push(incident)
  }

  @reaction = Reaction { remarks, omissions }
}

fn Person.read_sentence(edit self, sentence: Sentence, was_forgiven: Bool) -> Reception {
  Sentence { incident, gesture } = sentence
  was_tried = @has_read.any(earlier => earlier.gesture == gesture)
  @has_read.push(sentence)
  if @feelings[incident].source is none { @find_out(incident, :read) }
  feeling = copy @feelings[incident]
  saw_plainly = feeling.source == :witnessed(:plain)
  if gesture is :blame(scapegoat) and (scapegoat == @guest or not was_forgiven) {
    @rumors.push_unique(Accusation { incident, scapegoat })
    if scapegoat == @guest { return :affronted }
  }

  subjects = Set.of(@has_read.map(each_one => each_one.incident)).keys()
  if @guest == :duchess and subjects.get(5) == incident { return :unheeded }
  if gesture is :excuse(excuse) {
    if feeling.story == :exposed { return :distrusted }
    if feeling.story == :believed(excuse) { return :repeated }
    if feeling.story != :unexcused or (saw_plainly and feeling.grudge > 0) {
      @expose(incident)
      return if saw_plainly { :seen_through } else { :contradicted }
    }

    if feeling.grudge == 0 { return :needless }
    if was_tried { return :repeated }
    @feelings[incident].story = :believed(excuse)
    return @relent(sentence, character(@guest).favorite == excuse)
  }

  if was_forgiven { return :needless }
  if gesture is :blame(scapegoat) {
    if was_tried { return :repeated }
    is_enemy = character(@guest).enemy == scapegoat
    if is_enemy or not saw_plainly { return @relent(sentence, is_enemy) }
    if feeling.grudge > 0 { @feelings[incident].grudge += 1 }
    return :seen_through
  }

  if gesture == :admit {
    if feeling.is_admitted { return :repeated }
    @feelings[incident].is_admitted = true
  }

  @relent(sentence)
}

fn Person.hear(edit self, other: Person) {
  var heard = List<News>()
  for incident in Incident.all {
    theirs = other.feelings[incident]
    is_passed_on = theirs.grudge > 0 or other.rumors.any(rumor => rumor.incident == incident)
    if is_passed_on and @feelings[incident].source is none {
      @find_out(incident, :told(other.guest))
      heard.push(:learned(incident))
    }

    :believed(excuse) = @feelings[incident].story else continue
    disproof: Disproof = match theirs.story {
      _ if theirs.source == :witnessed(:plain) => :eyewitness
      :believed(another) if another != excuse => :other_excuse(another)
      :exposed => :warning
      else => continue
    }

    @expose(incident)
    heard.push(:exposed(incident, disproof))
  }

  if @posted_on.is_empty() { heard.clear() }
  for rumor in other.rumors.filter(each_one => not @rumors.has(each_one)) {
    @rumors.push(rumor)
    if rumor.scapegoat == @guest { heard.push(:slandered(rumor.incident)) }
  }

  for news in heard {
    @postscripts.push(Postscript { informant: other.guest, news })
  }
}
