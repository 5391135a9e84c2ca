// Helpers for writing an evening and a letter out by hand.
import ./calendar { Meeting, verdict_day }
import ./evening { Evening, Recollection, Sighting, View }
import ./guests { Guest }
import ./incidents { Incident }
import ./letters { Gesture, Sentence }
import ./weeks { Week }

pub fn evening_where(seen: [(Guest, Incident, View)]) -> Evening {
  Evening {
    chain: [:trousers, :bust, :trifle, :pug, :hat, :harp],
    sightings: seen.map(((guest, incident, view)) => Sighting { guest, incident, view }),
    recollections: Guest.all.map(guest => {
      did_notice = seen.any(((witness, incident, _)) => witness == guest and incident == :trousers)
      Recollection { guest, place: none, incident: :trousers, did_notice }
    }),
  }
}

pub fn letter_of(sentences: [(Incident, Gesture)]) -> List<Sentence> {
  sentences.map(((incident, gesture)) => Sentence { incident, gesture })
}

// A week in which the same two guests meet every afternoon.
pub fn week_where(seen: [(Guest, Incident, View)], host: Guest, companion: Guest) -> Week {
  Week(evening_where(seen), List.filled(verdict_day, Meeting { host, companion }))
}
