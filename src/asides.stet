// The details that guests add about an incident. A joke is only funny once, so none is repeated.
import ./incidents { Incident }

pub type Asides { used: Set<Text> = Set() }

pub fn Asides.new() -> Asides { Asides {} }

// These return a sentence with a space before it, or nothing if all have been used.
pub fn Asides.of_witness(edit self, incident: Incident) -> Text { @first_unused(details(incident)) }

pub fn Asides.of_learner(edit self, incident: Incident, is_owner: Bool) -> Text {
  @first_unused(realizations(incident, is_owner))
}

fn Asides.first_unused(edit self, choices: [Text]) -> Text {
  aside = choices.first_where(choice => not @used.has(choice)) else return ""
  @used.add(aside)
  " {aside}"
}

// What stays with someone who had a plain view.
table details(incident: Incident) -> List<Text> {
  :trousers => ["They were lavender underneath.", "The band took it for a signal, and began.", "It went on so long."]
  :bust     => ["The nose was found in an ice bucket.", "He looked so surprised."]
  :train    => ["It followed you like a faithful hound.", "You were still apologising as it tore."]
  :trifle   => ["You sank quite slowly.", "You left with a cherry on you."]
  :punch    => ["It has taken the pattern off the carpet.", "The ladle is still missing."]
  :pug      => ["He tried to fight a sideboard.", "He knew all the verses."]
  :shawl    => ["You knotted it at the hip.", "It did not quite meet at the back."]
  :hat      => ["You appeared to be trying it for size.", "You did a sort of step in it."]
  :orchid   => ["You attempted to balance it back on.", "You put it in your buttonhole."]
  :sonnets  => ["They burned with a purple flame.", "You went back for the second volume."]
  :harp     => ["You came out striped.", "It was in D minor."]
}

// What dawns on someone who had missed it.
table realizations(incident: Incident, is_owner: Bool) -> List<Text> {
  :trousers | _     => ["I had taken the noise for a chair.", "I had wondered at your keeping so close to the wall.", "So there was no thunder."]
  :bust     | true  => ["I had merely thought that he looked less disapproving."]
  :bust     | false => ["That would explain what was in my drink.", "I had taken it for an antiquity.", "I said that it was a speaking likeness."]
  :train    | true  => ["I had put it down to moth, and spoken to a maid."]
  :train    | false => ["I had supposed that they were being worn shorter.", "I believe I wiped my feet on it.", "I had taken it for bunting."]
  :trifle   | true  => ["Had two helpings afterwards."]
  :trifle   | false => ["I ate some of that.", "I had admired the shape.", "I asked for the recipe."]
  :punch    | true  => ["Thought the men had drunk it. Was proud."]
  :punch    | false => ["So that is what dissolved my shoes.", "I had blamed the drains.", "I did think the carpet lively."]
  :pug      | true  => ["I have had two specialists to him!"]
  :pug      | false => ["I had thought that it was a tenor.", "So that is why he embraced my umbrella.", "I had thought him unusually friendly."]
  :shawl    | true  => ["I have been wearing it in bed!"]
  :shawl    | false => ["I had taken you for a visiting Scotsman.", "I had thought that you were the fortune-teller.", "I nearly asked you to dance."]
  :hat      | true  => ["I have since confirmed forty children in it."]
  :hat      | false => ["I had wondered why he went home with it round his neck.", "I had supposed that you had gout.", "I had put the hole down to High Church views."]
  :orchid   | true  => ["I have been sitting up with the stalk."]
  :orchid   | false => ["And I congratulated him on it as I left.", "I queued twenty minutes to see that stalk.", "I had thought it overrated."]
  :sonnets  | true  => ["I thought that a publisher had stolen them! I was so happy!"]
  :sonnets  | false => ["I had wondered why we were spared the reading.", "I did notice that the room was warmer.", "I had thought that someone was making toast."]
  :harp     | true  => ["I played it for an hour yesterday, and thought I had become modern."]
  :harp     | false => ["I had thought it the best she ever played.", "I believe I applauded.", "I had taken it for Wagner."]
}

test "no aside is used twice" {
  var asides = Asides()
  expect asides.of_witness(:harp) == " You came out striped."
  expect asides.of_witness(:harp) == " It was in D minor."
  expect asides.of_witness(:harp) == ""
}
