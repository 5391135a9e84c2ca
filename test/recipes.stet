// Weeks that send the same letters on every evening, without reading a word. The balance tests and
// the search for recipes both play them.
import /src/calendar { Day }
import /src/guests { Guest }
import /src/letters { Gesture, Sentence }
import /src/verdicts
import /src/weeks { Week }

// The balance is measured on evenings 0 to 199.
pub const evening_count = 200

// An incident's position in the evening's chain, which starts with the trousers.
pub type Slot = Int where 0 <= it < 6

pub data Letter { day: Day, reader: Guest, sentences: List<(Slot, Gesture)> }

// A letter that the post refuses is left unsent.
pub fn is_win(recipe: [Letter], take week: Week) -> Bool {
  while not week.is_over() {
    for letter in recipe {
      if letter.day != week.day { continue }
      sentences = letter.sentences.map(((slot, gesture)) => {
        Sentence { incident: week.evening.chain[slot], gesture }
      })

      if week.refusal(letter.reader, sentences) is none { week.post(letter.reader, sentences) }
    }

    _ = week.next_day()
  }

  verdicts.ending(week) is :triumph | :invited
}

pub fn wins(recipe: [Letter]) -> Int {
  var count = 0
  for seed in 0..evening_count {
    if is_win(recipe, Week.of_seed(seed)) { count += 1 }
  }

  count
}
