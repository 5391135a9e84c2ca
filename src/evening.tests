import ./printed
import ./typing { silent_week }

test "the trousers come first, and every guest loses one thing" (seed: Int) {
  chain = Evening(seed).chain
  expect chain.size == 6 and chain_size == 6 and chain[0] == :trousers
  for guest in Guest.all { expect chain.count(incident => incident.owner == guest) == 1 }
}

test "nobody sees what didn't happen" (seed: Int) {
  evening = Evening(seed)
  expect evening.sightings.all(seen => evening.chain.has(seen.incident))
}

fn expect_true_memories(evening: Evening) {
  expect evening.recollections.map(memory => memory.guest) == Guest.all
  for memory in evening.recollections {
    seen = evening.sightings.filter(sighting => sighting.guest == memory.guest)
    expect memory.did_notice == seen.any(sighting => sighting.incident == memory.incident)
    if memory.place is some(place) {
      expect seen.all(sighting => sighting.view == :glimpse or sighting.incident.place == place)
    }
  }
}

test "what the player remembers is true" (seed: Int) { expect_true_memories(Evening(seed)) }

// Drawn seeds would seldom meet an evening on which she's so observant.
test "the Duchess misses something, and memories are true, on every evening that a new game draws" {
  set_time_limit(120s)
  for seed in 0..100_000 {
    evening = Evening(seed)
    expect evening.sightings.count(seen => seen.guest == :duchess) <= 5
    expect_true_memories(evening)
  }
}

test "a recollection is only dull if the guest noticed just what was nearby" (seed: Int) {
  evening = Evening(seed)
  for memory in evening.recollections {
    place = memory.place else continue
    if memory.did_notice != (memory.incident.place == place) { continue }
    for incident in evening.chain {
      expect (evening.view(memory.guest, incident) is not none) == (incident.place == place)
    }
  }
}

test "the Duchess misses one where she would have noticed all six, but not her own" {
  (seed, hers) = each((476, Incident.train), (928, Incident.bust), (1263, Incident.bust))
  (_, some(truth)) = silent_week(seed).cut_text("ACTUALLY NOTICED") else panic("no last page")
  noticed = Evening(seed).chain.filter(incident => {
    printed.entry_in(truth, :duchess, incident) is "saw*" | "glimpsed*"
  })

  expect noticed.size == 5 and noticed.has(:trousers) and noticed.has(hers)
}
