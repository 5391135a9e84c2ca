// What the player is told at the start, and can ask to see again. Of what the guests noticed, it
// gives away only the player's recollections.
import ./evening { Evening, Recollection }
import ./incidents
import ./prose { capitalized, hanging }

pub fn disaster(evening: Evening) -> Text {
  var page = "WHAT HAPPENED\n"
  for index, incident in evening.chain {
    if index == 0 or evening.chain[index - 1].place != incident.place {
      page.add("\n{capitalized(incident.place.title)}:\n")
    }

    page.add(hanging("  {incident.name.pad_end(10)}", incidents.story(incident)))
  }

  page.add("\nWHAT YOU REMEMBER OF THE COMPANY\n\n")
  for memory in evening.recollections { page.add(hanging("  ", recollection(memory))) }
  page
}

fn recollection(memory: Recollection) -> Text {
  place = memory.place?.title else "goodness knows where"
  "{capitalized(memory.guest.title)} was {place}, and {behavior(memory)} the {memory.incident.name}."
}

fn behavior(memory: Recollection) -> Str {
  match (memory.guest, memory.did_notice) {
    (:duchess, true) => "raised her lorgnette at"
    (:duchess, false) => "was being talked at by an ambassador, and missed"
    (:colonel, true) => "said \"Good God\" at"
    (:colonel, false) => "was refighting a battle with some spoons, and missed"
    (:bishop, true) => "murmured a short prayer at"
    (:bishop, false) => "was polishing his spectacles, and missed"
    (:aunt, true) => "called for her salts at"
    (:aunt, false) => "was counting her pulse, and missed"
    (:quill, true) => "got out a pencil at"
    (:quill, false) => "was hunting a rhyme for \"orange\", and missed"
  }
}
