// Searches for the recipe that wins the most of evenings 0 to 199, by simulated annealing. Run it
// after a change to the scoring, and put what it finds in test/recipes.stet if that's a new best.
import cli
import cores
import random
import /src/calendar { Day, verdict_day }
import /src/guests { Guest }
import /src/letters { Excuse, Gesture }
import /src/verdicts
import /src/weeks { Week }
import /test/recipes { Letter, Slot, evening_count }

// Looks for a week of letters that wins without reading a word.
data Options {
  steps: Size = 30_000,  // try N weeks from each starting point
  seed: Int = 0,         // take other random steps
}

Options is cli.Cli { steps as "--steps N", seed as "--seed N" }

// `promise` also gives credit for near misses, so that a week which never wins can still improve.
data Trial { recipe: List<Letter>, wins: Int, promise: F64 }

fn trial(take recipe: List<Letter>, evenings: [Week]) -> Trial {
  var wins = 0, promise = 0.0
  for evening in evenings {
    week = recipes.play(recipe, evening)
    if recipes.is_won(week) {
      wins += 1
      promise += 1.0
    } else {
      promise += 0.5 / F64(1 + shortfall(week))
    }
  }

  Trial { recipe, wins, promise }
}

// The resentment that's left with the Duchess and the two friendliest of the others.
fn shortfall(week: Week) -> Int {
  others = Guest.all.filter(guest => guest != :duchess).map(guest => excess(week, guest)).sorted()
  excess(week, :duchess) + others[..verdicts.friends_needed].sum()
}

fn excess(week: Week, guest: Guest) -> Int {
  if week.mind(guest).is_slandered() { return 15 }
  resentment = week.evening.chain.sum(incident => week.opinion(guest, incident).grudge)
  max(resentment - verdicts.tolerance, 0)
}

fn draw_guest(edit rng: random.Rng) -> Guest { Guest.all[rng.below(Guest.all.size)] }

fn draw_gesture(edit rng: random.Rng) -> Gesture {
  match rng.below(6) {
    0 | 1 | 2 => :admit
    3 => :amends
    4 => :excuse(Excuse.all[rng.below(Excuse.all.size)])
    else => :blame(draw_guest(edit rng))
  }
}

// Adds, drops, moves or rewords one letter.
fn vary(edit recipe: List<Letter>, edit rng: random.Rng) {
  day: Day = rng.below(verdict_day)
  slot: Slot = rng.below(6)
  if recipe.is_empty() or rng.below(20) == 0 {
    var letter = Letter { day, reader: draw_guest(edit rng), sentences: [] }
    for admitted in 0..6 {
      if rng.below(3) > 0 { letter.sentences.push((admitted, :admit)) }
    }

    recipe.insert(0, letter)
    return
  }

  at = rng.below(recipe.size)
  edit letter = recipe[at]
  match rng.below(12) {
    0 => _ = recipe.remove(at)
    1 => letter.day = day
    2 => letter.reader = draw_guest(edit rng)
    3 | 4 | 5 if not letter.sentences.is_empty() => {
      _ = letter.sentences.remove(rng.below(letter.sentences.size))
    }
    6 | 7 if not letter.sentences.is_empty() => {
      letter.sentences[rng.below(letter.sentences.size)].0 = slot
    }
    else => letter.sentences.push((slot, draw_gesture(edit rng)))
  }
}

// A player can't say the same thing twice in a letter, or send one that the post refuses.
fn is_playable(recipe: [Letter], evening: Week) -> Bool {
  recipe.all(letter => Set.of(letter.sentences).size == letter.sentences.size)
    and recipes.play(recipe, evening).posted.size == recipe.size
}

fn anneal(start: [Letter], steps: Size, seed: Int) -> Trial {
  evenings = List.filled_by(evening_count, evening => Week.of_seed(evening))
  var rng = random.new(seed), current = trial(start, evenings), best = copy current, step = 0
  while step < steps {
    var recipe = copy current.recipe
    for _ in 0..=rng.below(3) { vary(edit recipe, edit rng) }
    if not is_playable(recipe, evenings[0]) { continue }

    step += 1
    heat = (0.1 + current.promise / 100.0) * F64.pow(0.05, F64(step) / F64(steps))
    next = trial(recipe, evenings)
    if next.wins > best.wins { best = next }
    if rng.float() < ((next.promise - current.promise) / heat).exp() { current = next }
  }

  best
}

fn main() -> u8 {
  options = cli.read<Options>("search") catch e { return cli.report(e) }
  starts: List<List<Letter>> = [
    [],
    recipes.five_of_six,
    recipes.spread_the_news,
    recipes.best_known,
  ]
  found = cores.map(List.filled_by(starts.size, run => run), run => {
    anneal(starts[run], options.steps, options.seed * starts.size + run)
  })

  for best in found {
    Console.print("{best.wins} wins:")
    for letter in best.recipe.sorted_by(each_one => each_one.day) { Console.print("  {letter}") }
  }

  0
}
