import ./evening { View }
import ./fixtures { busy_week, evening_where, letter_of }
import ./weeks { Week }
import /test/recipes { Letter }

fn witness(guest: Guest, seen: [(Incident, View)]) -> Mind {
  Mind(guest, evening_where(seen.map(((incident, view)) => (guest, incident, view))))
}

fn Mind.receive(edit self, sentences: [(Incident, Gesture)]) -> List<Reception> {
  @read_letter(letter_of(sentences)).remarks.map(remark => remark.reception)
}

test "an admission settles what a guest saw, unless it was theirs" {
  var colonel = witness(:colonel, [(:trousers, :plain), (:trifle, :plain)])
  expect colonel.receive([(:trousers, :admit), (:trifle, :admit)]) == [:accepted, :accepted]
  expect colonel.opinion(:trousers).is_forgiven() and colonel.opinion(:trifle).grudge == 2
  expect colonel.receive([(:trousers, :admit), (:trifle, :admit)]) == [:needless, :repeated]
  expect colonel.opinion(:trifle).grudge == 2
  expect colonel.receive([(:trifle, :amends)]) == [:accepted]
  expect colonel.opinion(:trifle).is_forgiven()
}

test "confessing what a guest missed takes two or three more sentences to mend" {
  var aunt = witness(:aunt, [])
  _ = aunt.receive([(:hat, :admit)])
  expect aunt.opinion(:hat).source == :read and aunt.opinion(:hat).grudge == 5
  _ = aunt.receive([(:hat, :amends)])
  expect aunt.opinion(:hat).grudge == 3
  _ = aunt.receive([(:hat, :excuse(:fever))])
  expect aunt.opinion(:hat).is_forgiven()
}

test "a guest bristles at what no letter has mentioned, and only if they know of it" {
  var aunt = witness(:aunt, [(:hat, :glimpse), (:pug, :plain)])
  expect aunt.read_letter(letter_of([(:pug, :admit)])).omissions == [:hat]
  expect aunt.read_letter([]).omissions == [:hat]
  expect Incident.all.filter(incident => aunt.opinion(incident).is_resented()) == [:pug, :hat]
  expect aunt.opinion(:hat).grudge == 4 and aunt.opinion(:pug).grudge == 2
}

test "an excuse fools a glimpse but not a plain view, wherever it comes in the letter" {
  var bishop = witness(:bishop, [(:trousers, :glimpse), (:harp, :plain)])
  expect bishop.receive([(:harp, :admit), (:harp, :excuse(:love)), (:trousers, :excuse(:wound))])
    == [:seen_through, :accepted, :accepted]
  expect bishop.opinion(:trousers).is_forgiven() and bishop.opinion(:harp).grudge == 1
  expect bishop.receive([(:harp, :excuse(:wasp))]) == [:distrusted]
}

test "a favorite excuse is worth more, and each excuse works once" {
  var bishop = witness(:bishop, [(:hat, :glimpse), (:harp, :glimpse)])
  expect bishop.receive([(:hat, :excuse(:wasp)), (:harp, :excuse(:wasp))])
    == [:flattering, :repeated]
  expect bishop.opinion(:hat).grudge == 1 and bishop.opinion(:harp).grudge == 2
}

test "changing an excuse exposes it" {
  var quill = witness(:quill, [(:pug, :glimpse)])
  _ = quill.receive([(:pug, :excuse(:wasp))])
  expect quill.opinion(:pug).is_forgiven()
  expect quill.receive([(:pug, :excuse(:love))]) == [:contradicted]
  expect quill.opinion(:pug).grudge == 5
}

test "a letter that changes its excuse can mend the damage" {
  var quill = witness(:quill, [(:pug, :glimpse)])
  _ = quill.receive([(:pug, :excuse(:wasp))])
  gesture = each(Gesture.admit, Gesture.amends, Gesture.blame(:aunt))
  expect quill.receive([(:pug, gesture), (:pug, :excuse(:love))]) == [:contradicted, :accepted]
  expect quill.opinion(:pug).grudge == 2
}

test "a clumsy story can't undo a forgiveness that never rested on an excuse" {
  var quill = witness(:quill, [(:pug, :plain)])
  _ = quill.receive([(:pug, :admit)])
  expect quill.receive([(:pug, :excuse(:love)), (:pug, :blame(:aunt)), (:pug, :blame(:quill))])
    == [:needless, :needless, :affronted]
  expect quill.opinion(:pug).is_forgiven() and quill.is_slandered()
}

test "blame fools a glimpse, or anyone if it falls on their enemy" {
  var colonel = witness(:colonel, [(:trifle, :plain), (:pug, :plain), (:hat, :glimpse)])
  expect colonel.receive([
    (:trifle, :blame(:bishop)),
    (:pug, :blame(:aunt)),
    (:hat, :blame(:quill)),
  ]) == [:flattering, :seen_through, :accepted]
  expect colonel.receive([(:pug, :blame(:bishop))]) == [:repeated]
  expect [Incident.trifle, :pug, :hat].map(incident => colonel.opinion(incident).grudge)
    == [1, 3, 0]
  expect not colonel.is_slandered()
}

test "guests pass on what they resent, and keep quiet about what they've forgiven" {
  var quill = witness(:quill, [(:pug, :plain), (:hat, :plain)]), bishop = witness(:bishop, [])
  _ = quill.receive([(:pug, :admit)])
  expect bishop.listen_to(quill) == [:learned(:hat)]
  expect bishop.opinion(:hat).source == :told(:quill) and bishop.opinion(:hat).grudge == 4
  expect bishop.listen_to(quill) == []
}

test "gossip doesn't revive what was forgiven on an honest admission" {
  var aunt = witness(:aunt, [(:hat, :glimpse)])
  _ = aunt.receive([(:hat, :admit)])
  expect aunt.listen_to(witness(:bishop, [(:hat, :plain)])) == []
  expect aunt.opinion(:hat).is_forgiven()
}

fn fooled(guest: Guest, excuse: Excuse) -> Mind {
  var mind = witness(guest, [(:trousers, :glimpse)])
  _ = mind.receive([(:trousers, :excuse(excuse))])
  expect mind.opinion(:trousers).is_forgiven()
  mind
}

test "an excuse survives a glimpse, or a guest who was told the same" {
  var aunt = fooled(:aunt, :wasp)
  expect aunt.listen_to(witness(:quill, [(:trousers, :glimpse)])) == []
  expect aunt.listen_to(fooled(:bishop, :wasp)) == []
  expect aunt.opinion(:trousers).is_forgiven()
}

test "an excuse is exposed by a plain view, another excuse, or a guest who has found you out" {
  var aunt = fooled(:aunt, :wasp), bishop = fooled(:bishop, :wasp), quill = fooled(:quill, :love)
  expect aunt.listen_to(witness(:colonel, [(:trousers, :plain)]))
    == [:exposed(:trousers, :eyewitness)]
  expect quill.listen_to(bishop) == [:exposed(:trousers, :other_excuse(:wasp))]
  expect bishop.listen_to(aunt) == [:exposed(:trousers, :warning)]
  expect [aunt, bishop, quill].all(mind => mind.opinion(:trousers).grudge == 4)
}

test "a different excuse exposes nothing unless it was believed" {
  var quill = witness(:quill, [(:trousers, :glimpse), (:hat, :glimpse)])
  (earlier, reception) = each(
    ((Incident.trousers, Gesture.admit), Reception.needless),
    ((Incident.hat, Gesture.excuse(:love)), Reception.repeated),
  )

  _ = quill.receive([earlier, (:hat, :admit)])
  expect quill.receive([(:trousers, :excuse(:love))]) == [reception]
  var aunt = fooled(:aunt, :wasp)
  expect aunt.listen_to(quill) == [] and aunt.opinion(:trousers).is_forgiven()
}

test "blame is passed on, believed or not, unless the incident was already forgiven" {
  (earlier, reception, news): (List<(Incident, Gesture)>, Reception, List<News>) = each(
    ([], Reception.seen_through, [News.slandered(:pug)]),
    ([(:hat, :blame(:aunt))], Reception.repeated, [News.slandered(:pug)]),
    ([(:pug, :admit)], Reception.needless, []),
  )

  var quill = witness(:quill, [(:pug, :plain)])
  var aunt = witness(:aunt, [(:pug, :plain), (:hat, :plain)])
  if not earlier.is_empty() { _ = quill.receive(earlier) }
  _ = aunt.listen_to(quill)
  expect quill.receive([(:pug, :blame(:aunt))]) == [reception]
  expect aunt.listen_to(quill) == news
}

test "a guest who is blamed for what they had forgiven tells the others of it" {
  var quill = witness(:quill, [(:pug, :plain)]), bishop = witness(:bishop, [])
  _ = quill.receive([(:pug, :admit)])
  _ = quill.receive([(:pug, :blame(:quill))])
  expect bishop.listen_to(quill) == [:learned(:pug)]
}

test "an accusation travels until it reaches the scapegoat, who takes back no forgiveness" {
  var colonel = witness(:colonel, [(:pug, :plain)]), quill = witness(:quill, [])
  var bishop = witness(:bishop, [(:pug, :plain)])
  _ = bishop.receive([(:pug, :admit)])
  _ = colonel.receive([(:pug, :blame(:bishop))])
  expect quill.listen_to(colonel) == [:learned(:pug)]
  expect bishop.listen_to(quill) == [:slandered(:pug)]
  expect bishop.listen_to(colonel) == []
  expect bishop.is_slandered() and bishop.opinion(:pug).is_forgiven()
}

const five_admissions: List<(Incident, Gesture)> = [
  (:trousers, :admit),
  (:bust, :admit),
  (:trifle, :admit),
  (:pug, :admit),
  (:hat, :admit),
]

test "nothing mends the sixth incident that's brought up with the Duchess" {
  var duchess = witness(:duchess, [(:hat, :glimpse), (:harp, :glimpse)])
  _ = duchess.receive(five_admissions)
  expect duchess.last_straw() is none and duchess.opinion(:harp).grudge == 3
  gesture = each(Gesture.admit, Gesture.amends, Gesture.excuse(:wasp), Gesture.blame(:quill))
  for _ in 0..2 { expect duchess.receive([(:harp, gesture)]) == [:unheeded] }
  expect duchess.last_straw() == :harp and duchess.opinion(:harp).grudge == 3
  expect duchess.accusations.is_empty() == (gesture != :blame(:quill))

  // The other five are as they were.
  expect duchess.opinion(:hat).is_forgiven()
  expect duchess.receive([(:bust, :amends)]) == [:accepted]
}

test "only the Duchess has a last straw" {
  guest = each(Guest.all)
  var mind = witness(guest, [])
  receptions = mind.receive(five_admissions + [(:harp, :admit)])
  expect receptions[..5].all(reception => reception == :accepted)
  expect receptions[5] == if guest == :duchess { :unheeded } else { :accepted }
}

// The guest's opinion after a letter that makes these pleas for the incident, and admits it.
fn once_admitted(take mind: Mind, incident: Incident, pleas: [Excuse] = []) -> Opinion {
  _ = mind.receive(pleas.map(plea => (incident, Gesture.excuse(plea))) + [(incident, :admit)])
  mind.opinion(incident)
}

// Tries to get each guest to catch the player out, by letter and at a meeting, and compares each
// success with an admission alone. Returns how many there were.
fn check_exposures(week: Week) -> Int {
  lies: List<List<Excuse>> = [[:wasp], [:love], [:wound, :fever], [:fever, :wasp], [:love, :wound]]
  var count = 0
  for guest in Guest.all {
    mind = week.mind(guest)
    after_meetings = Guest.all.filter(other => other != guest).map(other => {
      var listener = copy mind
      _ = listener.listen_to(week.mind(other))
      listener
    })

    for incident in week.evening.chain {
      if mind.opinion(incident).story is :exposed { continue }
      honest = once_admitted(mind, incident)
      outcomes = lies.map(pleas => once_admitted(mind, incident, pleas))
        + after_meetings.map(listener => once_admitted(listener, incident))
      for caught in outcomes.filter(opinion => opinion.story is :exposed) {
        expect caught.grudge > honest.grudge
        count += 1
      }
    }
  }

  count
}

// Does so before each afternoon's meeting.
fn check_exposures_all_week(seed: Int, recipe: [Letter]) -> Int {
  var count = 0
  _ = recipes.play_watched(recipe, Week.of_seed(seed), (week, stage) => {
    if stage == :before_meeting { count += check_exposures(week) }
  })

  count
}

test "being caught out never pays, whatever came before" (seed: Int, recipe: List<Letter>) {
  set_time_limit(120s)
  _ = check_exposures_all_week(seed, recipe)
  expect check_exposures_all_week(seed, busy_week(seed)) > 0
}

// `honest` has had the same letters as `deceived`, without their excuses for the incident.
fn expect_lie_has_not_paid(deceived: Mind, honest: Mind, incident: Incident) {
  if deceived.guest == :duchess and deceived.subjects.size == 6 { return }
  caught = deceived.opinion(incident)
  otherwise = honest.opinion(incident)
  if caught.story is :exposed {
    expect caught.grudge > otherwise.grudge or (caught.is_forgiven() and otherwise.is_forgiven())
  }
}

// The guest's mind after each of the week's letters and meetings.
fn history(seed: Int, recipe: [Letter], guest: Guest) -> List<Mind> {
  var states = List<Mind>()
  _ = recipes.play_watched(recipe, Week.of_seed(seed), (week, stage) => {
    if stage != :before_meeting { states.push(week.mind(guest)) }
  })

  states
}

// Plays the week again without each lie that was caught. Returns how many there were.
fn check_caught_lies(seed: Int, recipe: [Letter]) -> Int {
  sunday = recipes.play(recipe, Week.of_seed(seed))
  var count = 0
  for guest in Guest.all {
    for slot, incident in sunday.evening.chain {
      if sunday.opinion(guest, incident).story is not :exposed { continue }
      var truthful = copy recipe
      for edit letter in truthful {
        if letter.reader != guest { continue }
        letter.sentences.retain(((at, gesture)) => at != slot or gesture is not :excuse(_))
      }

      honest = history(seed, truthful, guest)
      for at, deceived in history(seed, recipe, guest) {
        expect_lie_has_not_paid(deceived, honest[at], incident)
      }

      count += 1
    }
  }

  count
}

test "a caught lie does worse than no lie, in any week" (seed: Int, recipe: List<Letter>) {
  set_time_limit(120s)
  _ = check_caught_lies(seed, recipe)
  _ = check_caught_lies(seed, busy_week(seed))
}

test "a caught lie does worse than no lie, in five hundred busy weeks" {
  set_time_limit(120s)
  expect List.filled_by(500, seed => check_caught_lies(seed, busy_week(seed))).sum() > 500
}

// What a letter to the Colonel may say of an incident. The wound and the Bishop flatter him.
const short_letters: List<List<Gesture>> = [
  [],
  [:excuse(:wasp)],
  [:excuse(:wound)],
  [:admit],
  [:amends],
  [:blame(:aunt)],
  [:blame(:bishop)],
  [:excuse(:wasp), :admit],
]

// Tries every run of that many letters and meetings with an eyewitness.
fn check_every_sequel(deceived: Mind, honest: Mind, incident: Incident, steps: Size) {
  expect_lie_has_not_paid(deceived, honest, incident)
  if steps == 0 { return }
  for gestures in short_letters {
    var reader = copy deceived, twin = copy honest
    letter = gestures.map(gesture => Sentence { incident, gesture })
    _ = reader.read_letter(letter)
    _ = twin.read_letter(letter.filter(sentence => sentence.gesture is not :excuse(_)))
    check_every_sequel(reader, twin, incident, steps - 1)
  }

  eyewitness = witness(:quill, [(incident, :plain)])
  var listener = copy deceived, twin = copy honest
  _ = listener.listen_to(eyewitness)
  _ = twin.listen_to(eyewitness)
  check_every_sequel(listener, twin, incident, steps - 1)
}

test "a caught lie does worse than no lie, over any five short letters and meetings" {
  set_time_limit(120s)
  incident = each(Incident.trifle, Incident.hat)
  seen: List<(Incident, View)> = each([], [(incident, :glimpse)], [(incident, :plain)])
  var colonel = witness(:colonel, seen)
  has_had_wasp = each(false, true)
  if has_had_wasp { _ = colonel.receive([(:pug, :excuse(:wasp))]) }
  check_every_sequel(colonel, colonel, incident, 5)
}
