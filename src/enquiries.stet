// What the player's man can be asked, and all that he can find out from the servants.
import ./calendar { Day }
import ./guests { Guest }
import ./incidents { Incident }
import ./minds { Mind }

pub type Topic = guest(Guest) | incident(Incident)
pub data Enquiry { topic: Topic, day: Day }

pub type Knowledge = plain_view | knows | unaware
pub data Finding { guest: Guest, incident: Incident, knowledge: Knowledge }

// `day` is the morning on which it came.
pub data Report { topic: Topic, day: Day, findings: List<Finding> }

pub fn finding(mind: Mind, incident: Incident) -> Finding {
  opinion = mind.opinion(incident)
  knowledge: Knowledge = if opinion.saw_plainly() {
    :plain_view
  } else if opinion.is_known() {
    :knows
  } else {
    :unaware
  }

  Finding { guest: mind.guest, incident, knowledge }
}
