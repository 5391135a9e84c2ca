// Everything that can go wrong at a reception.
import ./guests { Guest }

// The places lie in a row, in this order.
pub table Place | title: Str {
  dais          | "by the dais"
  buffet        | "at the buffet"
  conservatory  | "in the conservatory"
}

// The incidents are listed in the order that they can happen. Each guest owns two of the things
// that can be ruined, and either of the two leads on to the next guest's.
pub table Incident | place: Place  | owner: Guest? {
  trousers         | :dais         | none
  bust             | :dais         | :duchess
  train            | :dais         | :duchess
  trifle           | :buffet       | :colonel
  punch            | :buffet       | :colonel
  pug              | :buffet       | :aunt
  shawl            | :buffet       | :aunt
  hat              | :conservatory | :bishop
  orchid           | :conservatory | :bishop
  sonnets          | :conservatory | :quill
  harp             | :conservatory | :quill
}

pub const incident_count = 11

expect Incident.all.size == incident_count

pub table story(incident: Incident) -> Str {
  :trousers => "You bowed to the Duchess. It was the deepest bow of your career, and your trousers did not survive it."
  :bust     => "A button, leaving at speed, took the nose off the marble bust of the late Duke. You withdrew, backwards."
  :train    => "Straightening in haste, you trod on Her Grace's train. A yard of it came with you as you withdrew, backwards."
  :trifle   => "Still in reverse, you sat down in the Colonel's regimental trifle, which is four parts sherry. A wave of it went over the edge."
  :punch    => "Still in reverse, you overturned the Colonel's punch, which he had been mixing since Tuesday."
  :pug      => "Aunt Lavinia's pug, Gladstone, drank what reached the floor and made for the conservatory, singing. You gave chase."
  :shawl    => "You mopped up with the nearest cloth, which was Aunt Lavinia's Kashmir shawl, then tied it round your waist and ran for the conservatory."
  :hat      => "There you put your foot through the Bishop's hat, and wore it for several paces."
  :orchid   => "There you beheaded the Bishop's orchid, which flowers once in eleven years and had been at it for an hour."
  :sonnets  => "A candle went over as you staggered. You beat out the flames with the only copy of Miss Quill's sonnets, and left by the window."
  :harp     => "Staggering clear, you passed through Miss Quill's harp, and left by the garden door on a falling arpeggio."
}
