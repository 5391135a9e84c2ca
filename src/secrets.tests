// Two games that differ by something that the player isn't told have to print the same.
import ./calendar { Day }
import ./evening { Sighting, View }
import ./fixtures { busy_week }
import ./game { Game, week_of, with_week }
import ./guests { Guest }
import ./printed
import ./sittings { Plan, plan_for, type_week }
import ./weeks { Week }
import /test/recipes { Slot }

// Something that the player isn't told: what a guest saw, or whom Miss Quill visits.
type Secret = view(Guest, Slot, View?) | visit(Guest)

fn twin_of(week: Week, secret: Secret) -> Week {
  var evening = copy week.evening, diary = copy week.diary
  match secret {
    :view(guest, slot, new_view) => {
      incident = evening.chain[slot]
      evening.sightings.retain(seen => seen.guest != guest or seen.incident != incident)
      if new_view is some(view) { evening.sightings.push(Sighting { guest, incident, view }) }
    }
    :visit(companion) => for edit meeting in diary {
      if meeting.is_secret and meeting.host != companion { meeting.companion = companion }
    }
  }

  Week(evening, diary)
}

// The answers to one day's lines, and the page that the next morning brings.
data Printout { answers: List<Text>, morning: Text }

// Every line that shows something, and costs nothing.
const inspections: List<Text> = ["notes", "story", "guests", "diary"]
  + Guest.all.flat_map(guest => ["write {guest.name}", "burn"])

fn printouts(take game: Game, plan: Plan) -> List<Printout> {
  var days = List<Printout>()
  _ = type_week(game, plan, (edit sitting, event) => {
    if event is :morning(page, _) {
      days.push(Printout { answers: replace(edit sitting.answers, []), morning: page })
    } else {
      for line in inspections { _ = sitting.enter(line) }
    }
  })

  days
}

fn has_other_news(morning: Str, other: Str, day: Day) -> Bool {
  printed.post_in(morning) != printed.post_in(other)
    or printed.reports_in(morning, day) != printed.reports_in(other, day)
}

// Types a busy week into the game, and into a twin that differs by each secret. Until a morning's
// post or reports tell them apart, nothing else may.
fn check_secrets(seed: Int, secrets: [Secret], does_ask: Bool) {
  game = Game(seed)
  plan = plan_for(seed, busy_week(seed), does_ask)
  days = printouts(game, plan)
  for secret in secrets {
    twin = with_week(game, twin_of(week_of(game), secret))
    expect game.opening() == twin.opening()
    for day, theirs in printouts(twin, plan) {
      expect days[day].answers == theirs.answers
      if day == 5 or has_other_news(days[day].morning, theirs.morning, day + 1) { break }
      expect days[day].morning == theirs.morning
    }
  }
}

test "nothing gives a secret away before the post or the facts of a report do" (
  seed: Int,
  secret: Secret,
) {
  set_time_limit(120s)
  for does_ask in [false, true] { check_secrets(seed, [secret], does_ask) }
}

test "no secret leaks in a hundred busy weeks" {
  set_time_limit(120s)
  does_ask = each(false, true)
  views: List<View?> = [none, :glimpse, :plain]
  for seed in 0..100 {
    guest = Guest.all[seed % 5]
    sightings = views.map(view => Secret.view(guest, seed % 6, view))
    check_secrets(seed, sightings + [:visit(guest)], does_ask)
  }
}
