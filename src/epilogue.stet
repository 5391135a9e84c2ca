// Sunday's verdict, and at last the truth about who noticed what.
import ./grids
import ./guests { Guest }
import ./opinions { Opinion }
import ./prose { hanging, paragraph }
import ./verdicts { Ending }
import ./voices
import ./weeks { Week }

pub fn page(week: Week) -> Text {
  var text = "THE VERDICT\n\n"
  for guest in Guest.all {
    answer =
      voices.say(guest, if verdicts.is_friend(week.mind(guest)) { :invitation } else { :rejection })
    text.add(hanging("  {guest.name.pad_end(10)}", "\"{answer}\""))
  }

  "{text}\n{paragraph(fate(verdicts.ending(week)))}\n{revelation(week)}"
}

table fate(ending: Ending) -> Str {
  :triumph          => "A TRIUMPH. You are invited everywhere. By spring it is generally agreed that you behaved rather well, and young men are having their seams weakened on purpose."
  :invited          => "YOU ARE INVITED AGAIN. The card is for the Midsummer Ball. There are people whom you must avoid, but it is a large room, and you have ordered the trousers in sailcloth."
  :only_the_duchess => "NOT INVITED. The Duchess would have had you, but too many of the others say that they will not come if you do. She sends a brace of pheasants instead."
  :only_the_county  => "NOT INVITED. Your friends speak up for you, and the Duchess waits for them to finish. On the night of the ball you can hear the band quite well from the lane."
  :exile            => "NEVER INVITED AGAIN. You take a long lease on a small house in Boulogne, where they shake hands."
}

fn revelation(week: Week) -> Text {
  grid = grids.of_incidents(week.evening.chain, (guest, incident) => {
    how_known(week.opinion(guest, incident))
  })

  "WHAT THEY ACTUALLY NOTICED\n\n{grid}\n{paragraph("\"you!\" marks what they first learned from your own pen, and * what they never forgave.")}"
}

fn how_known(opinion: Opinion) -> Text {
  source = match opinion.source {
    none => "-"
    some(:witnessed(:plain)) => "saw"
    some(:witnessed(:glimpse)) => "glimpsed"
    some(:told(_)) => "was told"
    some(:read) => "you!"
  }

  "{source}{if opinion.is_resented() { "*" } else { "" }}"
}
