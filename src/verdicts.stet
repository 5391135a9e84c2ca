// Who will have you in the house again.
import ./guests { Guest }
import ./incidents { Incident }
import ./minds { Mind }
import ./weeks { Week }

// How much a guest can still resent, and invite you anyway.
pub const tolerance = 1

// How much a guest can resent, and be only cold.
const composure = 4

// How many of the other four have to speak for you before the Duchess will.
pub const friends_needed = 2

pub type Mood = warm | civil | cold | furious
pub type Ending = triumph | invited | only_the_duchess | only_the_county | exile

pub fn mood(mind: Mind) -> Mood {
  if mind.is_slandered() { return :furious }
  resentment = Incident.all.sum(incident => mind.opinion(incident).grudge)
  if resentment == 0 {
    :warm
  } else if resentment <= tolerance {
    :civil
  } else if resentment <= composure {
    :cold
  } else {
    :furious
  }
}

pub fn is_friend(mind: Mind) -> Bool {
  // A guest invites you unless they know that you blamed them, or resent more than one point.
  claim result
    == ((every accusation in mind.accusations { accusation.scapegoat != mind.guest })
      and Incident.all.sum(incident => mind.opinion(incident).grudge) <= 1)

  // Nobody invites you while they know of something that your letters have left out. `ending` needs
  // this claim and the next, to prove that a Duchess who knows of six incidents never invites you.
  claim every incident: Incident {
    if result and mind.opinion(incident).is_known() { mind.subjects.has(incident) }
  }

  // The Duchess never invites someone whose letters have brought up six incidents.
  claim if mind.guest == :duchess and mind.subjects.size >= 6 { not result }

  mood(mind) is :warm | :civil
}

spec fn is_invitation(end: Ending) -> Bool { end is :triumph | :invited }

pub fn ending(week: Week) -> Ending {
  // You need the Duchess and two of the others, and they're enough.
  claim is_invitation(result)
    == (is_friend(week.mind(:duchess))
      and [Guest.colonel, :bishop, :aunt, :quill].count(guest => is_friend(week.mind(guest))) >= 2)

  claim (result == :triumph) == every guest: Guest { is_friend(week.mind(guest)) }

  // You're never invited once the Duchess knows of six incidents, from your letters or otherwise.
  claim if Incident.all.count(incident => week.opinion(:duchess, incident).is_known()) >= 6 {
    not is_invitation(result)
  }

  // If your letters have left out nothing that she knows of, then they've brought up six.
  spec subjects = week.mind(:duchess).subjects
  proof count_within(subjects, incident => week.opinion(:duchess, incident).is_known())
  ending_for(Guest.all.filter(guest => is_friend(week.mind(guest))))
}

// A list that has every incident of some kind is at least as long as their count.
proof fn count_within(list: [Incident], is_counted: fn(Incident) -> Bool) {
  claim if every incident: Incident { not is_counted(incident) or list.has(incident) } {
    Incident.all.count(is_counted) <= list.size
  }

  if every incident: Incident { not is_counted(incident) or list.has(incident) } {
    pigeonhole(Incident.all.filter(is_counted), incident => incident, list)
  }
}

fn ending_for(friends: [Guest]) -> Ending {
  others = friends.count(guest => guest != :duchess)
  match (friends.has(:duchess), others >= friends_needed) {
    (true, true) => if friends.size == Guest.all.size { :triumph } else { :invited }
    (true, false) => :only_the_duchess
    (false, true) => :only_the_county
    (false, false) => :exile
  }
}

expect ending_for(Guest.all) == :triumph
expect ending_for([:duchess, :aunt, :quill]) == :invited
expect ending_for([:duchess, :aunt]) == :only_the_duchess
expect ending_for([:colonel, :bishop, :aunt, :quill]) == :only_the_county
expect ending_for([:aunt]) == :exile
