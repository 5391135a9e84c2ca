// Helpers for writing an evening and a letter out by hand, and for drawing a week's letters and
// enquiries.
import random
import ./calendar { Day, Meeting, verdict_day }
import ./enquiries { Topic }
import ./evening { Evening, Recollection, Sighting, View }
import ./guests { Guest }
import ./incidents { Incident }
import ./letters { Excuse, Gesture, Sentence }
import ./weeks { Week }
import /test/recipes { Letter, Slot }

pub fn evening_where(seen: [(Guest, Incident, View)]) -> Evening {
  Evening {
    chain: [:trousers, :bust, :trifle, :pug, :hat, :harp],
    sightings: seen.map(((guest, incident, view)) => Sighting { guest, incident, view }),
    recollections: Guest.all.map(guest => {
      did_notice = seen.any(((witness, incident, _)) => witness == guest and incident == :trousers)
      Recollection { guest, place: none, incident: :trousers, did_notice }
    }),
  }
}

pub fn letter_of(sentences: [(Incident, Gesture)]) -> List<Sentence> {
  sentences.map(((incident, gesture)) => Sentence { incident, gesture })
}

// A week in which the same two guests meet every afternoon.
pub fn week_where(seen: [(Guest, Incident, View)], host: Guest, companion: Guest) -> Week {
  Week(evening_where(seen), List.filled(verdict_day, Meeting { host, companion }))
}

// Generated letters are seldom forgiven, and so seldom reach the rules for what comes after. These
// keep mostly to what their reader saw. There are three a day, so that the post refuses some.
pub fn busy_week(seed: Int) -> List<Letter> {
  evening = Evening(seed)
  var rng = random.stream(seed, 2), recipe = List<Letter>()
  rashness = [0, 10, 30, 80][rng.below(4)]
  for day in 0..verdict_day {
    for _ in 0..3 {
      reader = Guest.all[rng.below(Guest.all.size)]
      var sentences = List<(Slot, Gesture)>()
      for slot in 0..6 {
        is_unseen = evening.view(reader, evening.chain[slot]) is none
        if is_unseen and rng.below(100) >= rashness { continue }
        sentences.extend(draw_gestures(edit rng, rashness).map(gesture => (slot, gesture)))
      }

      rng.shuffle(edit sentences)
      recipe.push(Letter { day, reader, sentences })
    }
  }

  recipe
}

fn draw_gestures(edit rng: random.Rng, rashness: Int) -> List<Gesture> {
  var gestures = List<Gesture>()
  if rng.below(100) < 70 { gestures.push(:admit) }
  if rng.below(100) < 8 { gestures.push(:amends) }
  for excuse in Excuse.all {
    if rng.below(100) < 10 { gestures.push(:excuse(excuse)) }
  }

  for scapegoat in Guest.all {
    if rng.below(800) < rashness { gestures.push(:blame(scapegoat)) }
  }

  gestures
}

// What to ask about on one day. Some are repeats, or never happened, or are one too many.
pub fn busy_topics(seed: Int, day: Day) -> List<Topic> {
  var rng = random.stream(seed, 3 + day)
  topics = Guest.all.map(guest => Topic.guest(guest))
    + (Evening(seed).chain + [:pug]).map(incident => Topic.incident(incident))
  List.filled_by([0, 0, 1, 1, 1, 3][rng.below(6)], _ => topics[rng.below(topics.size)])
}
