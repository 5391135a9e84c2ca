// Plays many weeks by simple strategies, to keep the game neither hopeless nor trivial.
import ./calendar { Day }
import ./game { Game }
import ./letters { Excuse, Sentence }
import ./player
import ./printed
import ./typing { type_in }
import /test/recipes { Letter, Slot, evening_count, wins }

type Strategy = silence | confess_all | excuse_all | thoughtful | inquisitive

// Sends each guest the same letter, as soon as the post will take it.
fn circulate(take week: Week, letter: [Sentence]) -> Ending {
  while not week.is_over() {
    for guest in Guest.all.filter(each_one => not week.has_written(each_one)) {
      if week.refusal(guest, letter) is none { week.post(guest, letter) }
    }

    _ = week.next_day()
  }

  ending(week)
}

fn play(seed: Int, strategy: Strategy) -> Ending {
  week = Week.of_seed(seed)
  chain = week.evening.chain
  admissions = chain.map(incident => Sentence { incident, gesture: :admit })
  match strategy {
    :silence => ending(recipes.play([], week))
    :confess_all => circulate(week, admissions)
    :excuse_all => circulate(
      week,
      admissions + List.filled_by(chain.size, index => {
        Sentence { incident: chain[index], gesture: :excuse(Excuse.all[index % Excuse.all.size]) }
      }),
    )
    :thoughtful | :inquisitive => {
      var game = Game(seed)
      printed.ending_in(player.play_week(strategy == :inquisitive, line => game.respond(line)))
    }
  }
}

// How 200 different weeks end.
fn endings(strategy: Strategy) -> List<Ending> {
  List.filled_by(evening_count, seed => play(seed, strategy))
}

fn Strategy.wins(self) -> Int { endings(self).count(end => end is :triumph | :invited) }

test "thoughtless strategies seldom win" {
  strategy = each(Strategy.silence, Strategy.confess_all, Strategy.excuse_all)
  expect strategy.wins() <= 4
}

test "a thoughtful player wins often, and meets every ending" {
  ends = endings(:thoughtful)
  expect 70 <= ends.count(end => end is :triumph | :invited) <= 150
  expect Ending.all.all(end => ends.has(end))
}

test "a thoughtful player who also asks wins more often" {
  expect 100 <= Strategy.inquisitive.wins() <= 150
}

const monday = 0
const friday = 4
const saturday = 5

// The reader's own thing, and for the Duchess the trousers too.
table own_slots(guest: Guest) -> List<Slot> {
  :duchess => [0, 1]
  :colonel => [2]
  :aunt    => [3]
  :bishop  => [4]
  :quill   => [5]
}

fn everything(day: Day, reader: Guest, amends: [Slot]) -> Letter {
  var letter = Letter { day, reader, sentences: [] }
  for slot in 0..6 { letter.sentences.push((slot, :admit)) }
  for slot in amends { letter.sentences.push((slot, :amends)) }
  letter
}

// Everything to two guests and the Duchess, at the end of the week.
fn last_minute(first: Guest, second: Guest) -> List<Letter> {
  [
    everything(friday, first, own_slots(first)),
    everything(saturday, second, own_slots(second)),
    everything(saturday, :duchess, own_slots(:duchess)),
  ]
}

test "confessing everything at the last minute seldom wins, whoever is chosen" {
  others = Guest.all.filter(guest => guest != :duchess)
  first = each(others)
  second = each(others.filter(guest => guest != first))
  rest = others.filter(guest => guest != first and guest != second)
  on_monday = rest.map(guest => everything(monday, guest, []))
  expect wins(last_minute(first, second)) <= 20
  expect wins(on_monday + last_minute(first, second)) <= 20
}

test "confessing everything at the last minute loses evening 9" {
  everything = "admit trousers bust trifle shawl hat harp"
  var game = Game(9)
  _ = type_in(edit game, ["wait", "wait", "wait", "wait"])
  _ = type_in(edit game, ["write quill", everything, "amends harp", "send", "wait"])
  _ = type_in(edit game, ["write colonel", everything, "amends trifle", "send"])
  sunday = type_in(edit game, ["write duchess", everything, "amends trousers bust", "send", "wait"])
  expect sunday.contains("NEVER INVITED AGAIN")
}

test "confessing everything and adding blame wins less often than thought" {
  var late = last_minute(:quill, :colonel)
  late[0].sentences.push((0, :blame(:aunt)))
  late[1].sentences.push((2, :blame(:bishop)))
  late[2].sentences.extend([(2, :blame(:aunt)), (3, :blame(:bishop))])
  on_monday = [Guest.aunt, :bishop].map(guest => everything(monday, guest, []))
  expect wins(on_monday + late) < Strategy.thoughtful.wins()
}

// Amends for the reader's own thing are the likeliest to win, so they're drawn often.
type Guineas = own_thing | spread(Slots)
type Slots = List<Slot> where it.size <= 4
type Confessions = List<(Day, Guest, Guineas)> where it.size <= 12

// A winning week needs three letters at least, so every week that's drawn begins with them.
test "confessing everything seldom wins, whoever gets it, whenever, and wherever the guineas go" (
  to_duchess: (Day, Guineas),
  to_others: [(Day, Guest, Guineas); 2],
  more: Confessions,
) {
  set_time_limit(120s)
  confessions = [(to_duchess.0, Guest.duchess, to_duchess.1), to_others[0], to_others[1]]
  recipe = (copy confessions[..] + more).map(((day, reader, guineas)) => {
    everything(day, reader, if guineas is :spread(slots) { slots } else { own_slots(reader) })
  })

  expect wins(recipe) <= 20
}

// Confessing everything loses the Duchess, and not writing to her loses her if she saw anything. So
// these are the only evenings that such a week could win.
test "the Duchess seldom misses everything" {
  evenings = List.filled_by(evening_count, seed => Week.of_seed(seed).evening)
  expect evenings.count(evening => evening.sightings.all(seen => seen.guest != :duchess)) <= 20
}

test "the best recipes that a search has found win less often than thought" {
  expect wins(
    each(recipes.five_of_six, recipes.spread_the_news, recipes.reckless, recipes.best_known)
  ) < Strategy.thoughtful.wins()
}

test "the figures in README.md are up to date" {
  expect Strategy.thoughtful.wins() == 77 and wins(recipes.best_known) == 65
  expect Strategy.inquisitive.wins() == 134
}
