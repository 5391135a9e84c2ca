// The sentences that a letter is made of, and how they read.
import ./guests { Guest }
import ./incidents { Incident }
import ./prose { capitalized, paragraph }

// `plea` completes "I can only plead".
pub table Excuse | title: Str     | plea: Str {
  wasp           | "a wasp"       | "a wasp, of unusual size and persistence"
  wound          | "an old wound" | "an old wound, got abroad, of which I never speak"
  fever          | "a fever"      | "a fever, which my doctor has never seen the like of"
  love           | "love"         | "a hopeless love, whose object had just entered the room"
}

pub type Gesture = admit | excuse(Excuse) | blame(Guest) | amends
pub data Sentence { incident: Incident, gesture: Gesture }

// What the letter's amends come to, in guineas.
pub fn cost(letter: [Sentence]) -> Int { letter.count(sentence => sentence.gesture == :amends) }

pub fn sentence_text(sentence: Sentence, reader: Guest) -> Text {
  incident = sentence.incident
  whose = match incident.owner {
    none => "my"
    some(owner) => if owner == reader { "your" } else { "{owner.title}'s" }
  }

  thing = "{whose} {incident.name}"
  match sentence.gesture {
    :admit => "{preamble(incident)} I {deed(incident).replace("%", whose)}."
    :excuse(excuse) => "As to {thing}, I can only plead {excuse.plea}."
    :blame(scapegoat) => {
      culprit = if scapegoat == reader { "you" } else { scapegoat.title }
      "{capitalized(thing)} would have come to no harm had {culprit} not jogged my elbow."
    }
    :amends => "By way of amends for {thing}, {remedy(incident)}."
  }
}

pub fn letter_text(letter: [Sentence], reader: Guest) -> Text {
  body = if letter.is_empty() {
    "Thank you for your company on so pleasant and uneventful an evening."
  } else {
    letter.map(sentence => sentence_text(sentence, reader)).join(" ")
  }

  paragraph("{salutation(reader)},\n\n{body}\n\nYour wretched servant,\nAugustus Pym")
}

table salutation(reader: Guest) -> Str {
  :duchess => "Your Grace"
  :colonel => "My dear Colonel"
  :bishop  => "My Lord Bishop"
  :aunt    => "Dearest Aunt"
  :quill   => "Dear Miss Quill"
}

table preamble(incident: Incident) -> Str {
  :trousers         => "It can no longer be concealed that"
  :bust or :train   => "I am mortified to say that"
  :trifle or :punch => "I freely confess that"
  :pug or :shawl    => "It is my painful duty to report that"
  :hat or :orchid   => "I own, with a heavy heart, that"
  :sonnets or :harp => "I cannot sleep for thinking that"
}

// % stands for the owner, as in "your" or "the Bishop's".
table deed(incident: Incident) -> Str {
  :trousers => "split % trousers from stem to stern"
  :bust     => "shot the nose off % bust of the late Duke"
  :train    => "carried off a yard of % train"
  :trifle   => "sat in % trifle"
  :punch    => "laid % punch upon the carpet"
  :pug      => "introduced % pug to strong drink"
  :shawl    => "used % shawl first as a mop and then as a kilt"
  :hat      => "wore % hat on my foot"
  :orchid   => "beheaded % orchid in its finest hour"
  :sonnets  => "put out a fire with % sonnets"
  :harp     => "went in at one side of % harp and out at the other"
}

table remedy(incident: Incident) -> Str {
  :trousers => "I have given a guinea to the Home for Decayed Tailors"
  :bust     => "I have ordered the late Duke a new nose, and a better one"
  :train    => "I have engaged a Frenchwoman to sew it back on"
  :trifle   => "I have ordered another, in which nobody has sat"
  :punch    => "I have sent for a case of the fiercest rum in London"
  :pug      => "I have booked Gladstone a week at Harrogate, to take the waters"
  :shawl    => "I have sent it to be washed by nuns"
  :hat      => "I have ordered another, with a reinforced crown"
  :orchid   => "I have bought a seedling, which should be a picture in eleven years"
  :sonnets  => "I have sent round a ream of vellum and a fire bucket"
  :harp     => "I have ordered forty-six new strings, and returned the one I found in my sock"
}
