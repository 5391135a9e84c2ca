// Helpers for writing an evening and a letter out by hand.
import ./evening { Evening, Sighting, View }
import ./guests { Guest }
import ./incidents { Incident }
import ./letters { Gesture, Sentence }

pub fn evening_where(seen: [(Guest, Incident, View)]) -> Evening {
  Evening {
    chain: [:trousers, :bust, :trifle, :pug, :hat, :harp],
    sightings: seen.map(((guest, incident, view)) => Sighting { guest, incident, view }),
    recollections: [],
  }
}

pub fn letter_of(sentences: [(Incident, Gesture)]) -> List<Sentence> {
  sentences.map(((incident, gesture)) => Sentence { incident, gesture })
}
