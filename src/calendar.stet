// The days after the reception, and who meets whom on each.
import random
import ./guests { Guest }

// Letters go out from Monday to Saturday, and the verdict comes on Sunday.
pub const verdict_day = 6
pub type Day = Int where 0 <= it <= verdict_day

// The player isn't told who the companion is at a secret meeting.
pub data Meeting { host: Guest, companion: Guest, is_secret: Bool = false }

// One meeting for each afternoon before the verdict.
pub type Diary = List<Meeting> where it.size == verdict_day

pub table day_name(day: Day) -> Str {
  0 => "Monday"
  1 => "Tuesday"
  2 => "Wednesday"
  3 => "Thursday"
  4 => "Friday"
  5 => "Saturday"
  6 => "Sunday"
}

// Everyone is a host once and a companion once. Then the Duchess has the last word with somebody.
pub fn draw_diary(seed: Int) -> Diary {
  var rng = random.stream(seed, 1), ring = copy Guest.all[..]
  rng.shuffle(edit ring)
  var meetings = List<Meeting>()
  for index, host in ring {
    companion = ring[(index + 1) % ring.size]
    meetings.push(Meeting { host, companion, is_secret: host == :quill })
  }

  rng.shuffle(edit meetings)
  others = Guest.all.filter(guest => guest != :duchess)
  meetings.push(Meeting { host: :duchess, companion: others[rng.below(others.size)] })
  meetings
}

test "everyone meets others, and only Miss Quill keeps it secret" (seed: Int) {
  diary = draw_diary(seed)
  expect diary.all(meeting => meeting.host != meeting.companion)
  expect diary.filter(meeting => meeting.is_secret).map(meeting => meeting.host) == [:quill]
  for guest in Guest.all {
    expect diary.count(meeting => meeting.host == guest or meeting.companion == guest) >= 2
  }
}
