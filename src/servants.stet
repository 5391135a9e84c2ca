// Words what Mossop, the player's man, hears below stairs. It's given nothing but his reports, so
// it can't leak a secret. His talk mustn't hint at a mood or an excuse, which he never learns.
import ./enquiries { Finding, Knowledge, Report, Topic }
import ./guests { Guest }
import ./incidents { Incident }
import ./prose { paragraph }

// Whom he pumps in each house.
table servant(guest: Guest) -> Str {
  :duchess => "Crouch, the footman"
  :colonel => "Bagshot, the batman"
  :bishop  => "Mrs Tuck, the cook"
  :aunt    => "Grimmer, the nurse"
  :quill   => "Elsie, the maid"
}

pub fn subject(topic: Topic) -> Text {
  match topic {
    :guest(guest) => guest.title
    :incident(incident) => "the {incident.name}"
  }
}

// The `earlier` reports choose among his wordings.
pub fn report_text(report: Report, earlier: [Report]) -> Text {
  openings = match report.topic {
    :guest(guest) => visits(guest)
    :incident(incident) => [hearsay(incident)] + second_rounds
  }

  opening = openings[earlier.count(other => other.topic == report.topic) % openings.size]
  closings = comments(extent(report))
  closing = closings[earlier.count(other => extent(other) == extent(report)) % closings.size]
  parts = [
    "Mossop, on {subject(report.topic)}:\n",
    paragraph("\"{opening}\""),
    report.findings.map(finding => finding_line(report.topic, finding)).join(""),
    paragraph("\"{closing}\""),
  ]

  parts.join("\n")
}

fn finding_line(topic: Topic, finding: Finding) -> Text {
  line = "  {name_in(topic, finding).pad_end(10)}{fact(finding.knowledge)}"
  if topic is :guest(_) { "{line}\n" } else { "{line.pad_end(34)}({servant(finding.guest)})\n" }
}

// What tells one finding from the others on the same topic.
fn name_in(topic: Topic, finding: Finding) -> Text {
  if topic is :guest(_) { finding.incident.name } else { finding.guest.name }
}

table fact(knowledge: Knowledge) -> Str {
  :plain_view => "had a plain view"
  :knows      => "knows of it"
  :unaware    => "doesn't know of it"
}

// The bare facts, with a line for each of the three things that he has said.
pub fn summary(topic: Topic, findings: [Finding]) -> Text {
  var lines = List<Text>()
  for knowledge in Knowledge.all {
    names = findings
      .filter(finding => finding.knowledge == knowledge)
      .map(finding => name_in(topic, finding))
    if not names.is_empty() { lines.push("{heading(knowledge)}: {names.join(", ")}") }
  }

  lines.join("\n")
}

table heading(knowledge: Knowledge) -> Str {
  :plain_view => "Plain view"
  :knows      => "Knew"
  :unaware    => "Didn't know"
}

table visits(guest: Guest) -> List<Text> {
  :duchess => ["I took a glass with Crouch, sir, Her Grace's second footman. He stands so still that she has twice hung a parasol on him, and he hears everything.", "Crouch received me in the boot room, sir. He does not gossip. He permits one to guess, and lowers an eyelid.", "Crouch again, sir. After the third pint he unbent, and it took two of us to straighten him."]
  :colonel => ["I found the Colonel's batman blacking the coal, sir. Bagshot would give only his name and rank until I produced the bottle.", "Bagshot challenged me at the scullery door, sir. The password is still 'stout'.", "Bagshot laid out the whole position on the kitchen table, sir. You were the pickled onion."]
  :bishop  => ["Mrs Tuck, the cook at the Palace, does not hold with tale-bearing, sir. She told me everything so that I might pray about it.", "Mrs Tuck has signed the pledge, sir, and accepts the beer purely for batter. I have not yet seen any batter.", "Mrs Tuck happened to be polishing the study keyhole, sir. It is the finest in the diocese."]
  :aunt    => ["I sat with your aunt's nurse, sir. Grimmer takes down all her last words, and is on the nineteenth volume.", "Grimmer takes her porter from a medicine glass, sir, so it was a long afternoon.", "Grimmer would not speak until she had seen my tongue, sir. I have the facts, and a mustard plaster."]
  :quill   => ["Elsie empties Miss Quill's waste-paper basket, sir, and is thus the whole of her public. I have put it back into prose.", "I found Elsie up a ladder in a sheet, sir, being the Muse. She was glad of someone to talk to.", "Elsie has learned to read the blotter in a looking-glass, sir. I fear that we are now considered to be walking out."]
}

table hearsay(incident: Incident) -> Text {
  :trousers => "I have raised your trousers in five kitchens, sir. It was painful to me, having pressed them."
  :bust     => "I went round the five kitchens, sir, and led the talk by easy stages to noses."
  :train    => "I enquired after the train at five back doors, sir. At two I was advised to take the 4.15, but I persevered."
  :trifle   => "I have sounded five kitchens on the trifle, sir. I did not say that I had been two hours getting it out of your pockets."
  :punch    => "I went round the five kitchens about the punch, sir, taking one of your socks as a sample."
  :pug      => "I have been to five back doors, sir, to see a man about a dog. It is the first time that it has been true."
  :shawl    => "I called at all five houses, sir, in the character of a traveller in shawls. I have taken three orders."
  :hat      => "I have been round with the hat, sir, so to speak. All five kitchens contributed."
  :orchid   => "I have been to five kitchens about the orchid, sir. I thought it proper to wear a black armband."
  :sonnets  => "I mentioned the sonnets in five kitchens, sir, and was let back in on promising not to recite."
  :harp     => "I have touched upon the harp in five kitchens, sir, more lightly than you did."
}

const second_rounds: List<Text> = [
  "I have been round the five kitchens again, sir. At two of them I now have my own mug.",
  "The same five back doors, sir. The dogs no longer trouble to get up.",
]

// How many of a report's findings are of something known.
type Extent = nothing | little | much | everything

fn extent(report: Report) -> Extent {
  match report.findings.count(finding => finding.knowledge != :unaware) {
    0 => :nothing
    1 | 2 => :little
    known => if known == report.findings.size { :everything } else { :much }
  }
}

table comments(amount: Extent) -> List<Text> {
  :nothing    => ["Not a whisper, sir. I asked twice, being unable to credit it.", "A beautiful ignorance, sir. It would be a pity to disturb it.", "One might almost suppose that you had stayed at home, sir, as I advised."]
  :little     => ["It might be worse, sir. I had laid out the travelling tweeds.", "I should not volunteer the remainder, sir.", "Quite a modest circulation, sir, for a work of that size."]
  :much       => ["I have taken the liberty of ordering more ink, sir.", "My last gentleman merely shot a curate, sir. It was a quieter place.", "It is not quite the full set, sir. I should cling to that."]
  :everything => ["That is the full set, sir. I understand that Boulogne is bracing.", "I looked for an exception, sir, for some time.", "Might this be a convenient moment, sir, to mention my wages?"]
}
