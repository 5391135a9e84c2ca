// What the player is told at the start, and can ask to see again. Of what the guests noticed, it
// gives away only the player's recollections.
import ./evening { Evening, Recollection }
import ./guests { Guest }
import ./incidents
import ./minds
import ./prose { capitalized, hanging }
import ./weeks { Week }
import ./calendar { Meeting, day_name }

pub fn disaster(evening: Evening) -> Text {
  var page = "WHAT HAPPENED\n"
  for index, incident in evening.chain {
    if index == 0 or evening.chain[index - 1].place != incident.place {
      page.add("\n{capitalized(incident.place.title)}:\n")
    }

    page.add(hanging("  {incident.name.pad_end(10)}", incidents.story(incident)))
  }

  page.add("\nWHAT YOU REMEMBER OF THE COMPANY\n\n")
  for memory in evening.recollections { page.add(hanging("  ", recollection(memory))) }
  page
}

pub fn recollection(memory: Recollection) -> Text {
  place = memory.place?.title else "goodness knows where"
  "{capitalized(memory.guest.title)}, {place}, {behavior(memory)} the {memory.incident.name}."
}

fn behavior(memory: Recollection) -> Str {
  match (memory.guest, memory.did_notice) {
    (:duchess, true) => "raised her lorgnette at"
    (:duchess, false) => "had an ambassador in the way, and missed"
    (:colonel, true) => "said \"Good God\" at"
    (:colonel, false) => "was deploying spoons, and missed"
    (:bishop, true) => "murmured a short prayer at"
    (:bishop, false) => "was polishing his spectacles, and missed"
    (:aunt, true) => "called for her salts at"
    (:aunt, false) => "was counting her pulse, and missed"
    (:quill, true) => "got out a pencil at"
    (:quill, false) => "was hunting a rhyme, and missed"
  }
}

pub fn company() -> Text {
  var page = "THE GUESTS\n\n"
  for guest in Guest.all {
    habits = "Cannot abide {minds.enemy(guest).title}. Answers in {weeks.delay(guest).with_noun("day", "days")}."
    page.add(hanging("  {guest.name.pad_end(10)}", "{portrait(guest)} {habits}"))
  }

  page
}

// Each hints at the guest's favorite excuse.
table portrait(guest: Guest) -> Str {
  :duchess => "The Duchess of Wexcombe, who has no weaknesses, takes the trousers personally, and draws the line at five calamities."
  :colonel => "Colonel Thrupp, who respects anyone who has been shot."
  :bishop  => "The Bishop, who is short-sighted, and keeps bees, whose enemies he cannot love."
  :aunt    => "Aunt Lavinia, who has been dying since 1868, and loves a symptom."
  :quill   => "Miss Quill, who misses very little, and writes of nothing but the heart."
}

pub fn diary(week: Week) -> Text {
  var page = "WHO WILL BE COMPARING NOTES\n\n"
  for day in week.day..calendar.verdict_day {
    page.add("  {day_name(day).pad_end(10)}{engagement(week.diary[day])}\n")
  }

  page + "  Sunday    The Duchess draws up her list.\n"
}

pub fn engagement(meeting: Meeting) -> Text {
  companion = if meeting.is_secret { "someone, and won't say who" } else { meeting.companion.title }
  "{capitalized(meeting.host.title)} {pastime(meeting.host)} {companion}."
}

table pastime(host: Guest) -> Str {
  :duchess => "sends for"
  :colonel => "plays croquet with"
  :bishop  => "pays a pastoral call on"
  :aunt    => "takes beef tea with"
  :quill   => "is dropping in on"
}

pub fn help() -> Text {
  commands = """
    COMMANDS

      write colonel               begin a letter
      admit trousers              add a confession, of one incident or several
      excuse trousers with wasp   plead a wasp, a wound, a fever or love
      blame bishop for trousers   put it on another guest
      amends for trousers         spend a guinea on putting it right
      undo, read, send, burn      take back a sentence, or deal with the letter
      ask about duchess           send your man to learn what a guest knows
      ask about trousers          or to learn who knows of an incident
      wait                        go on to the next morning's post
      story, guests, diary        what happened, who they are, and who meets whom
      notes                       what their letters and your man have told you
      help, quit
    """
  "{commands}\n\nETIQUETTE\n\n{etiquette.map(rule => hanging("  * ", rule)).join("")}"
}

const etiquette: List<Text> = [
  "Guests resent only what they saw, heard or read, and doubly if the thing was theirs. One sentence that works will settle an ordinary offence.",
  "Leave out what they know, and they bristle. Bring up what they missed, and the shock takes two or three more sentences to mend.",
  "Each excuse and each scapegoat works once on each guest, and some flatter more than others. No excuse fools a guest who had a plain view.",
  "Guests who meet pass on whatever they haven't forgiven. An excuse is exposed if the other had a plain view, believes a different one, or has found you out.",
  "Being found out undoes all the good of your excuse and your admission, and adds to the offence besides. Each letter from your first excuse on then counts as leaving the thing out, until one admits it, blames someone or makes amends.",
  "Blame gets repeated, believed or not, unless the thing was forgiven already. Blame of the reader is repeated even then. If blame reaches the scapegoat, you have lost them for good.",
  "The Duchess can forgive five incidents, but never six. The sixth that your letters bring up with her is the last straw, and nothing mends it. So there must be one that she never hears of.",
  "Your man Mossop makes two trips a day, each with a letter or an enquiry. The week's first two enquiries are free, and each later one costs a guinea, in beer. He reports the next morning, so Saturday is too late to ask.",
  "By Sunday you need the Duchess, and two of the others. Each will overlook one slight rankle, and no more.",
]
