// Who will have you in the house again.
import ./guests { Guest }
import ./incidents { Incident }
import ./minds { Mind }
import ./weeks { Week }

// How much a guest can still resent, and invite you anyway.
pub const tolerance = 1

// How many of the other four have to speak for you before the Duchess will.
pub const friends_needed = 2

pub type Mood = warm | civil | cold | furious
pub type Ending = triumph | invited | only_the_duchess | only_the_county | exile

pub fn mood(mind: Mind) -> Mood {
  if mind.is_slandered() { return :furious }
  resentment = Incident.all.sum(incident => mind.opinion(incident).grudge)
  if resentment == 0 {
    :warm
  } else if resentment <= tolerance {
    :civil
  } else if resentment <= 4 {
    :cold
  } else {
    :furious
  }
}

pub fn is_friend(mind: Mind) -> Bool {
  // Nobody turns you away without a grievance.
  claim result
    or mind.is_slandered()
    or Incident.all.any(incident => mind.opinion(incident).is_resented())

  // The Duchess never invites someone whose letters have brought up six incidents.
  claim if mind.guest == :duchess and mind.subjects.size >= 6 { not result }

  mood(mind) is :warm | :civil
}

pub fn ending(week: Week) -> Ending {
  ending_for(Guest.all.filter(guest => is_friend(week.mind(guest))))
}

fn ending_for(friends: [Guest]) -> Ending {
  others = friends.count(guest => guest != :duchess)
  match (friends.has(:duchess), others >= friends_needed) {
    (true, true) => if friends.size == Guest.all.size { :triumph } else { :invited }
    (true, false) => :only_the_duchess
    (false, true) => :only_the_county
    (false, false) => :exile
  }
}

expect ending_for(Guest.all) == :triumph
expect ending_for([:duchess, :aunt, :quill]) == :invited
expect ending_for([:duchess, :aunt]) == :only_the_duchess
expect ending_for([:colonel, :bishop, :aunt, :quill]) == :only_the_county
expect ending_for([:aunt]) == :exile
