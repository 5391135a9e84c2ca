// What happened at the reception, who noticed it, and the little that the player remembers of that.
import random
import ./guests { Guest, guest_count }
import ./incidents { Incident, Place }

// An evening's incidents are the trousers, and one possession of each guest's.
pub const chain_size = 1 + guest_count

// Someone who only glimpsed an incident can still be told a story about how it happened.
pub type View = plain | glimpse
pub data Sighting { guest: Guest, incident: Incident, view: View }

// What the player remembers of one guest. It's always true, and never the whole truth.
pub data Recollection { guest: Guest, place: Place?, incident: Incident, did_notice: Bool }

// One for each guest, in order.
type Recollections = List<Recollection> where it.size == guest_count

pub data Evening { chain: List<Incident>, sightings: List<Sighting>, recollections: Recollections }

pub fn Evening.new(seed: Int) -> Evening {
  claim any incident in result.chain { result.view(:duchess, incident) is none }

  // Whatever the player remembers the Duchess noticing, she did.
  claim is_borne_out(result.recollections[Int(Guest.duchess)], result.sightings)

  var rng = random.new(seed)
  chain = draw_chain(edit rng)
  unplaced = pick(edit rng, Guest.all)
  var sightings = List<Sighting>(), recollections = List<Recollection>()
  for guest in Guest.all {
    invariant every memory in recollections { is_borne_out(memory, sightings) }

    place = if guest == :duchess { Place.dais } else { pick(edit rng, Place.all) }
    for incident in chain {
      if draw_view(edit rng, guest, place, incident) is some(view) {
        sightings.push(Sighting { guest, incident, view })
      }
    }

    // The player remembers something that couldn't be guessed from the place, if there is anything.
    noticed = sightings.filter(seen => seen.guest == guest).map(seen => seen.incident)
    surprises = chain.filter(incident => noticed.has(incident) != (incident.place == place))
    recalled = pick(edit rng, if surprises.is_empty() { chain } else { surprises })
    did_notice = noticed.has(recalled)
    recollections.push(Recollection {
      guest,
      place: if guest == unplaced and guest != :duchess { none } else { place },
      incident: recalled,
      did_notice,
    })
  }

  var evening = Evening { chain, sightings, recollections }
  if chain.all(incident => evening.view(:duchess, incident) is not none) {
    evening.distract_duchess()
  }

  evening
}

spec fn is_borne_out(memory: Recollection, sightings: [Sighting]) -> Bool {
  if memory.did_notice {
    any seen in sightings {
      seen.guest == memory.guest and seen.incident == memory.incident
    }
  }
}

// She never forgives six, so she has to miss one. It's the last that happened away from her dais,
// and that the player doesn't remember her noticing. Nothing is drawn, so nothing else changes.
fn Evening.distract_duchess(edit self) {
  recalled = @recollections[Int(Guest.duchess)].incident
  missed = @chain.last_where(incident => incident.place != :dais and incident != recalled)
    else panic("four incidents happen away from the dais")
  @sightings.retain(seen => seen.guest != :duchess or seen.incident != missed)
}

pub fn Evening.view(self, guest: Guest, incident: Incident) -> View? {
  // The claims about what a guest witnessed rest on this.
  claim if result is some(view) {
    @sightings.has(Sighting { guest, incident, view })
  } else {
    every seen in @sightings { seen.guest != guest or seen.incident != incident }
  }

  @sightings.first_where(seen => seen.guest == guest and seen.incident == incident)?.view
}

fn pick<T: Copy>(edit rng: random.Rng, choices: [T]) -> T {
  rng.choice(choices) else panic("there's always something to choose from")
}

// The trousers, and then one of each guest's two possessions.
fn draw_chain(edit rng: random.Rng) -> List<Incident> {
  var chain: List<Incident> = [:trousers]
  for guest in Guest.all {
    chain.push(pick(edit rng, Incident.all.filter(incident => incident.owner == guest)))
  }

  chain.sorted_by(incident => Int(incident))
}

// Percentage points that are added to a guest's chance of noticing anything.
table alertness(guest: Guest) -> Int {
  :quill  => 15
  :bishop => -15
  else    => 0
}

fn draw_view(edit rng: random.Rng, guest: Guest, place: Place, incident: Incident) -> View? {
  distance = (Int(place) - Int(incident.place)).abs()
  base = match distance {
    0 => 80
    1 => 30
    else => 10
  }

  noise = if incident == :trousers { 15 } else { 0 }
  if rng.below(100) >= base + noise + alertness(guest) { return none }
  if distance == 0 and rng.below(100) < 60 { :plain } else { :glimpse }
}
