// Weeks that send the same letters on every evening, without reading a word. The balance tests and
// the search for recipes both play them.
import /src/calendar { Day }
import /src/guests { Guest }
import /src/incidents { Incident }
import /src/letters { Gesture, Sentence }
import /src/verdicts
import /src/weeks { Week }

// The balance is measured on evenings 0 to 199.
pub const evening_count = 200

// An incident's position in the evening's chain, which starts with the trousers.
pub type Slot = Int where 0 <= it < 6

pub data Letter { day: Day, reader: Guest, sentences: List<(Slot, Gesture)> }

pub fn Letter.worded_for(self, chain: [Incident]) -> List<Sentence> {
  @sentences.map(((slot, gesture)) => Sentence { incident: chain[slot], gesture })
}

// When a week that's being played can be looked at.
pub type Stage = after_letter | before_meeting | next_morning

// A letter that the post refuses is left unsent, and is still followed by a call to `watch`.
pub fn play_watched(recipe: [Letter], take week: Week, watch: fn(Week, Stage)) -> Week {
  while not week.is_over() {
    for letter in recipe {
      if letter.day != week.day { continue }
      sentences = letter.worded_for(week.evening.chain)
      if week.refusal(letter.reader, sentences) is none { week.post(letter.reader, sentences) }
      watch(week, :after_letter)
    }

    watch(week, :before_meeting)
    _ = week.next_day()
    watch(week, :next_morning)
  }

  week
}

pub fn play(recipe: [Letter], take week: Week) -> Week {
  play_watched(recipe, week, (_, _) => {})
}

pub fn is_won(week: Week) -> Bool { verdicts.ending(week) is :triumph | :invited }

pub fn wins(recipe: [Letter]) -> Int {
  var count = 0
  for seed in 0..evening_count {
    if is_won(play(recipe, Week.of_seed(seed))) { count += 1 }
  }

  count
}

// Hushes up the Bishop's loss, confesses the rest to everyone, and mends any shock with a story.
pub const five_of_six: List<Letter> = [
  Letter {
    day: 0,
    reader: :aunt,
    sentences: [
      (0, :admit),
      (2, :admit),
      (3, :blame(:bishop)),
      (3, :blame(:quill)),
      (4, :admit),
      (4, :amends),
      (5, :admit),
    ],
  },
  Letter { day: 0, reader: :quill, sentences: [(4, :admit), (4, :amends)] },
  Letter { day: 1, reader: :bishop, sentences: [(1, :excuse(:love)), (5, :excuse(:love))] },
  Letter {
    day: 1,
    reader: :colonel,
    sentences: [
      (0, :admit),
      (1, :blame(:quill)),
      (2, :admit),
      (2, :blame(:bishop)),
      (3, :blame(:quill)),
      (4, :admit),
      (4, :amends),
      (5, :admit),
    ],
  },
  Letter { day: 2, reader: :aunt, sentences: [(1, :admit), (3, :admit)] },
  Letter { day: 2, reader: :colonel, sentences: [(3, :admit)] },
  Letter { day: 3, reader: :bishop, sentences: [(4, :admit), (4, :excuse(:wasp))] },
  Letter { day: 4, reader: :colonel, sentences: [(1, :admit), (5, :excuse(:fever))] },
  Letter {
    day: 4,
    reader: :duchess,
    sentences: [
      (0, :admit),
      (0, :amends),
      (1, :admit),
      (1, :blame(:quill)),
      (2, :admit),
      (2, :blame(:bishop)),
      (3, :admit),
      (5, :admit),
    ],
  },
  Letter { day: 5, reader: :colonel, sentences: [(3, :excuse(:love)), (5, :admit)] },
  Letter {
    day: 5,
    reader: :aunt,
    sentences: [
      (0, :blame(:colonel)),
      (2, :excuse(:wound)),
      (3, :admit),
      (3, :excuse(:fever)),
      (3, :blame(:duchess)),
      (5, :excuse(:wasp)),
    ],
  },
]

// Has Miss Quill and Aunt Lavinia spread everything but the Bishop's loss, so that the rest shocks
// nobody by Friday.
pub const spread_the_news: List<Letter> = [
  Letter {
    day: 0,
    reader: :quill,
    sentences: [
      (1, :admit),
      (1, :blame(:aunt)),
      (2, :blame(:aunt)),
      (3, :blame(:aunt)),
      (4, :amends),
      (5, :admit),
    ],
  },
  Letter {
    day: 0,
    reader: :aunt,
    sentences: [
      (0, :blame(:aunt)),
      (1, :blame(:aunt)),
      (2, :blame(:aunt)),
      (3, :blame(:aunt)),
      (4, :admit),
      (4, :excuse(:fever)),
      (4, :amends),
      (5, :blame(:aunt)),
    ],
  },
  Letter {
    day: 1,
    reader: :quill,
    sentences: [
      (0, :excuse(:wasp)),
      (0, :blame(:aunt)),
      (2, :admit),
      (4, :admit),
      (4, :excuse(:love)),
    ],
  },
  Letter { day: 2, reader: :quill, sentences: [(1, :excuse(:fever)), (3, :admit)] },
  Letter { day: 3, reader: :quill, sentences: [(0, :admit), (5, :excuse(:wound))] },
  Letter {
    day: 4,
    reader: :colonel,
    sentences: [
      (0, :admit),
      (1, :admit),
      (4, :admit),
      (4, :excuse(:wound)),
      (4, :amends),
      (5, :admit),
    ],
  },
  Letter {
    day: 4,
    reader: :duchess,
    sentences: [
      (0, :admit),
      (0, :amends),
      (1, :blame(:quill)),
      (2, :admit),
      (3, :admit),
      (5, :admit),
      (5, :blame(:quill)),
    ],
  },
  Letter {
    day: 5,
    reader: :colonel,
    sentences: [
      (2, :admit),
      (2, :blame(:bishop)),
      (3, :admit),
      (4, :admit),
      (4, :blame(:aunt)),
      (5, :excuse(:fever)),
      (5, :blame(:duchess)),
      (5, :blame(:quill)),
    ],
  },
  Letter {
    day: 5,
    reader: :bishop,
    sentences: [
      (0, :admit),
      (1, :admit),
      (2, :admit),
      (2, :blame(:aunt)),
      (2, :blame(:quill)),
      (3, :admit),
      (5, :admit),
    ],
  },
]

// A variant of `spread_the_news` that leans on excuses, and pays for those that are exposed.
pub const reckless: List<Letter> = [
  Letter {
    day: 0,
    reader: :quill,
    sentences: [
      (1, :blame(:quill)),
      (3, :blame(:aunt)),
      (4, :admit),
      (2, :blame(:quill)),
      (5, :admit),
      (2, :admit),
    ],
  },
  Letter {
    day: 0,
    reader: :aunt,
    sentences: [
      (4, :amends),
      (4, :excuse(:fever)),
      (5, :blame(:aunt)),
      (4, :admit),
      (3, :excuse(:wasp)),
      (0, :blame(:aunt)),
      (2, :excuse(:wasp)),
      (3, :excuse(:love)),
      (5, :admit),
      (1, :blame(:quill)),
      (3, :admit),
    ],
  },
  Letter {
    day: 1,
    reader: :quill,
    sentences: [
      (4, :amends),
      (4, :excuse(:wound)),
      (4, :admit),
      (4, :excuse(:love)),
      (2, :blame(:quill)),
      (5, :excuse(:wound)),
      (0, :blame(:quill)),
      (0, :admit),
      (3, :excuse(:love)),
      (1, :admit),
    ],
  },
  Letter {
    day: 4,
    reader: :colonel,
    sentences: [
      (4, :excuse(:wound)),
      (5, :admit),
      (1, :admit),
      (4, :amends),
      (4, :admit),
      (3, :admit),
      (0, :admit),
    ],
  },
  Letter {
    day: 4,
    reader: :duchess,
    sentences: [
      (1, :blame(:quill)),
      (0, :amends),
      (3, :admit),
      (2, :admit),
      (5, :blame(:aunt)),
      (1, :admit),
      (5, :admit),
      (0, :admit),
    ],
  },
  Letter {
    day: 5,
    reader: :colonel,
    sentences: [
      (2, :blame(:bishop)),
      (4, :admit),
      (3, :blame(:quill)),
      (2, :admit),
      (5, :admit),
      (5, :excuse(:wasp)),
      (3, :excuse(:fever)),
      (3, :admit),
      (1, :excuse(:love)),
      (5, :excuse(:wound)),
      (1, :admit),
      (1, :blame(:aunt)),
      (0, :blame(:quill)),
      (3, :excuse(:love)),
      (5, :blame(:duchess)),
      (0, :blame(:duchess)),
      (1, :blame(:bishop)),
    ],
  },
  Letter {
    day: 5,
    reader: :bishop,
    sentences: [
      (1, :admit),
      (2, :blame(:aunt)),
      (0, :admit),
      (3, :admit),
      (5, :admit),
      (2, :admit),
      (2, :excuse(:wound)),
    ],
  },
]

// The best that any search has found. It was reached from `spread_the_news`.
pub const best_known: List<Letter> = [
  Letter {
    day: 0,
    reader: :quill,
    sentences: [
      (4, :admit),
      (0, :blame(:quill)),
      (1, :blame(:aunt)),
      (2, :blame(:quill)),
      (3, :blame(:quill)),
      (5, :admit),
      (0, :admit),
      (1, :admit),
      (3, :admit),
      (3, :excuse(:fever)),
      (3, :excuse(:wasp)),
    ],
  },
  Letter {
    day: 0,
    reader: :aunt,
    sentences: [
      (4, :excuse(:fever)),
      (4, :amends),
      (4, :admit),
      (3, :excuse(:love)),
      (1, :excuse(:fever)),
      (2, :blame(:quill)),
      (0, :excuse(:love)),
      (2, :excuse(:love)),
      (5, :excuse(:love)),
      (3, :excuse(:fever)),
      (2, :excuse(:wound)),
    ],
  },
  Letter { day: 1, reader: :quill, sentences: [(4, :excuse(:love)), (4, :amends), (0, :admit)] },
  Letter {
    day: 4,
    reader: :colonel,
    sentences: [
      (4, :excuse(:wound)),
      (4, :amends),
      (3, :admit),
      (0, :admit),
      (1, :admit),
      (4, :admit),
    ],
  },
  Letter {
    day: 4,
    reader: :duchess,
    sentences: [
      (0, :amends),
      (1, :blame(:quill)),
      (3, :admit),
      (1, :admit),
      (0, :admit),
      (2, :admit),
      (5, :blame(:aunt)),
      (0, :blame(:aunt)),
      (5, :admit),
    ],
  },
  Letter {
    day: 5,
    reader: :colonel,
    sentences: [
      (2, :blame(:bishop)),
      (4, :blame(:quill)),
      (5, :admit),
      (4, :blame(:aunt)),
      (4, :admit),
      (3, :blame(:duchess)),
      (3, :excuse(:love)),
      (2, :admit),
      (3, :admit),
      (0, :excuse(:wasp)),
      (1, :blame(:bishop)),
      (0, :blame(:aunt)),
    ],
  },
  Letter {
    day: 5,
    reader: :bishop,
    sentences: [
      (5, :admit),
      (1, :admit),
      (3, :admit),
      (0, :admit),
      (2, :admit),
      (2, :excuse(:wasp)),
      (1, :blame(:colonel)),
      (2, :blame(:aunt)),
      (2, :blame(:colonel)),
    ],
  },
]
