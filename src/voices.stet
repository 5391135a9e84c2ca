// How each guest puts things. In a line, % stands for the incident, as in "my trifle", and # for a
// person or an excuse. Lines that come up often have several wordings.
import ./guests { Guest }
import ./letters { Gesture }
import ./prose { capitalized }

pub type Cue =
  | astonished
  | saw
  | glimpsed
  | was_told
  | admitted
  | believed
  | touched
  | disbelieved
  | blame_accepted
  | blame_relished
  | blame_rejected
  | affronted
  | compensated
  | forgiven
  | rankles
  | unforgiven
  | omission
  | compared_notes
  | deceived
  | warm
  | civil
  | cold
  | furious
  | invitation
  | rejection

// `turn` chooses among the wordings.
pub fn say(guest: Guest, cue: Cue, turn: Size = 0, thing: Str = "", other: Str = "") -> Text {
  wordings = match guest {
    :duchess => duchess(cue)
    :colonel => colonel(cue)
    :bishop => bishop(cue)
    :aunt => aunt(cue)
    :quill => quill(cue)
  }

  capitalized(wordings[turn % wordings.size].replace("%", thing).replace("#", other))
}

pub table greeting(guest: Guest) -> Str {
  :duchess => "Mr Pym,"
  :colonel => "Pym,"
  :bishop  => "My dear Mr Pym,"
  :aunt    => "Augustus,"
  :quill   => "Dear, dreadful Mr Pym,"
}

pub table signature(guest: Guest) -> Str {
  :duchess => "Honoria Wexcombe"
  :colonel => "Thrupp (Col., retd.)"
  :bishop  => "+ Septimus"
  :aunt    => "Your failing aunt, Lavinia"
  :quill   => "Araminta Quill"
}

table duchess(cue: Cue) -> List<Text> {
  :astonished     => ["I had not been informed about %.", "I have read the passage on % twice, through different lorgnettes.", "Of % I knew nothing, and was happier."]
  :saw            => ["I was obliged to witness %.", "Of % I had an uninterrupted view."]
  :glimpsed       => ["I was aware of some disturbance involving %.", "I had been endeavouring not to have noticed %."]
  :was_told       => ["# had already acquainted me with %."]
  :admitted       => ["Your confession is noted.", "It is as well that you say so.", "One appreciates a plain statement."]
  :believed       => ["I understand that # may happen to anyone, outside the family.", "You plead #. I am prepared to suppose so."]
  :touched        => ["You plead #, and I am not made of marble."]
  :disbelieved    => ["You plead #. I was four feet away, Mr Pym."]
  :blame_accepted => ["I had thought better of #."]
  :blame_relished => ["So it was #. I have always said that no good comes of rhyming."]
  :blame_rejected => ["I observed # throughout, and nowhere near your elbow."]
  :affronted      => ["You suggest that I jogged you. I have never jogged in my life."]
  :compensated    => ["Your gesture is vulgar, but adequate.", "My steward will acknowledge the expense."]
  :forgiven       => ["It did not occur.", "We shall not refer to it again.", "The matter is closed."]
  :rankles        => ["I have very nearly overlooked it.", "A slight chill remains."]
  :unforgiven     => ["It is not forgiven.", "I continue to think of it, at meals."]
  :omission       => ["I have turned your letter over, in case there was something on the back about %. There was not."]
  :compared_notes => ["I have had a conversation with #."]
  :deceived       => ["I am not accustomed to being taken in.", "I withdraw whatever I said."]
  :warm           => ["I find that I have nothing against you. It is an unfamiliar sensation."]
  :civil          => ["I have known worse young men. I married one."]
  :cold           => ["Should you call, I expect to be out."]
  :furious        => ["The footmen have been shown your photograph."]
  :invitation     => ["I should not object to seeing you again. You may nod."]
  :rejection      => ["Her Grace directs me to say that she knows no one of that name."]
}

// Only the Duchess has a last straw. She dismisses each sentence about it, and then says why.
pub table unheeded(gesture: Gesture) -> Str {
  :admit     => "You confess it, I see."
  :excuse(_) => "I have not read the excuse."
  :blame(_)  => "It is of no interest who jogged you."
  :amends    => "Your guinea has gone to the under-footman."
}

pub const last_straw = "That makes six, Mr Pym. Five may be regarded as a misfortune; six is a career. It is the last straw, and nothing that you write will mend it."

table colonel(cue: Cue) -> List<Text> {
  :astonished     => ["What's this about %? First I've heard of it!", "Good God, man. No intelligence had reached me of %.", "Choked on my kipper when I got to %."]
  :saw            => ["Saw % at point-blank range.", "Had % under direct observation."]
  :glimpsed       => ["Thought I saw some skirmishing around %.", "Caught % out of my bad eye."]
  :was_told       => ["Already had a report on % from #."]
  :admitted       => ["Owned up like a man.", "Frank report. Like that.", "You don't run from it, I'll say that."]
  :believed       => ["Lost a good sergeant to # once.", "Have seen whole companies undone by #."]
  :touched        => ["An old wound! Why didn't you say? Have nine myself. Must show you."]
  :disbelieved    => ["You plead #. Bosh. Was there."]
  :blame_accepted => ["Taken in the flank by #, eh? Bad show."]
  :blame_relished => ["Knew # was behind it. Man cheats at croquet."]
  :blame_rejected => ["Don't hide behind #, sir. Saw the whole action."]
  :affronted      => ["I jogged you? In my day there'd have been pistols."]
  :compensated    => ["Reparations received.", "Handsome of you to pay up."]
  :forgiven       => ["Say no more.", "Consider it buried, with honours.", "Charge dismissed."]
  :rankles        => ["Still twinges in wet weather.", "Nearly over it."]
  :unforgiven     => ["Not forgiven, mind.", "Hostilities continue."]
  :omission       => ["Not a word about %, I notice. We had a name for that in the regiment."]
  :compared_notes => ["Have been pooling intelligence with #."]
  :deceived       => ["Swallowed it whole, damn you.", "Call that a forged dispatch."]
  :warm           => ["You're a sound fellow, from the waist up."]
  :civil          => ["You'll do. Just."]
  :cold           => ["Advise you to keep to your own side of the High Street."]
  :furious        => ["Have been oiling my horsewhip."]
  :invitation     => ["Regimental dinner, the 14th. Come. Will have you tied to the chair."]
  :rejection      => ["Have blackballed you at the club. Twice, to be safe."]
}

table bishop(cue: Cue) -> List<Text> {
  :astonished     => ["Dear me. I was wholly innocent of any knowledge of %.", "On reaching the part about %, I was obliged to sit down.", "Oh dear. Not % as well?"]
  :saw            => ["It was given to me to behold %.", "I had, alas, my spectacles on for %."]
  :glimpsed       => ["I perceived %, as through a glass, darkly.", "I had hoped that I dreamed %."]
  :was_told       => ["# had confided in me about %, in a spirit of concern."]
  :admitted       => ["Confession is good for the soul.", "Your contrition does you credit.", "I seldom hear so vivid a confession."]
  :believed       => ["Which of us has not been tried by #?", "Job himself was spared #."]
  :touched        => ["A wasp! I have preached against them for years. They are the ruin of my bees."]
  :disbelieved    => ["I looked for #, my son, and lo, there was only you."]
  :blame_accepted => ["I shall pray for #, pointedly."]
  :blame_relished => ["It grieves me how readily I believe it of #. That dog has had two of my gaiters."]
  :blame_rejected => ["As to #, I refer you to the ninth commandment, and to my own eyes."]
  :affronted      => ["That I jogged you is a doctrine without foundation."]
  :compensated    => ["The Lord loveth a cheerful giver.", "Your offering is gratefully received."]
  :forgiven       => ["Go in peace.", "It is blotted out.", "I forgive it, and not merely professionally."]
  :rankles        => ["I have forgiven all but a mustard seed of it.", "I am within one prayer of forgetting it."]
  :unforgiven     => ["I have tried to forgive it, and been unsuccessful.", "The other cheek is not yet available."]
  :omission       => ["There are also sins of omission. I am thinking of %."]
  :compared_notes => ["I have been comparing notes with #, purely pastorally."]
  :deceived       => ["And I had put it in a sermon.", "My faith is shaken."]
  :warm           => ["You are a lamb restored to the fold, and I shall have the fold strengthened."]
  :civil          => ["I think of you with very nearly Christian feelings."]
  :cold           => ["You may find Sunday's sermon rather personal."]
  :furious        => ["I have been looking up whether we still excommunicate."]
  :invitation     => ["Do come to the Palace fete. We have a stall of things already broken."]
  :rejection      => ["I understand that the Methodists are very welcoming."]
}

table aunt(cue: Cue) -> List<Text> {
  :astonished     => ["Nobody told me about %! I have had to be fanned.", "I got as far as %, and came round on the hearthrug.", "And %! With my heart!"]
  :saw            => ["I saw %, and so did my nerves.", "Whenever I close my eyes I see %."]
  :glimpsed       => ["I half saw %, which is all my doctor would have allowed.", "I knew there was something the matter with %. I felt it in my side."]
  :was_told       => ["I had to hear about % from #, like a stranger."]
  :admitted       => ["At least you own up, which your father never did.", "You were always a truthful child, when cornered.", "I am glad you told me while I am still spared."]
  :believed       => ["Your poor uncle was just the same with #.", "I have always warned you about #."]
  :touched        => ["A fever! My poor lamb! Send me every symptom. I believe I have it too."]
  :disbelieved    => ["Do not talk to me of #. You had the same face over the jam in 1879."]
  :blame_accepted => ["I never liked the elbows of #."]
  :blame_relished => ["Of course it was #. She pushed me into a fountain when we were girls."]
  :blame_rejected => ["It was not #, Augustus. I am dying, not blind."]
  :affronted      => ["I, jog you? I, who can scarcely lift a macaroon?"]
  :compensated    => ["It is nice to see where your allowance goes.", "It was a kind thought, and I hope to live to see it."]
  :forgiven       => ["There, it is forgiven.", "I shall not mention it at Christmas.", "I forgive you, in case I go in the night."]
  :rankles        => ["I get only the smallest palpitation from it now.", "I am almost over it."]
  :unforgiven     => ["I shall take it to my grave, shortly.", "It has gone to my chest, and there it stays."]
  :omission       => ["And nothing about %! I suppose you think I shall not last long enough to mind."]
  :compared_notes => ["I have had # at my bedside, talking."]
  :deceived       => ["And I told the doctor all about it!", "Oh, Augustus."]
  :warm           => ["You are back in the will. Wear a vest."]
  :civil          => ["You are in the will, in pencil."]
  :cold           => ["I have asked my solicitor to luncheon."]
  :furious        => ["Everything is going to the dog."]
  :invitation     => ["Come on Tuesday and look at my tongue. There will be seed cake."]
  :rejection      => ["You need not come to the funeral, whenever I settle on a date."]
}

table quill(cue: Cue) -> List<Text> {
  :astonished     => ["But I MISSED %! I, who miss nothing!", "I screamed aloud at %. I had no idea.", "Not % too? How could you, while I was looking elsewhere?"]
  :saw            => ["I saw %, every lurid instant.", "I have four pages of notes on %."]
  :glimpsed       => ["I caught % through a gap in a dowager.", "I had only a tantalising glimpse of %."]
  :was_told       => ["I had already winkled % out of #."]
  :admitted       => ["How nakedly you confess!", "Such candour! It very nearly scans.", "I do adore a man in ruins."]
  :believed       => ["So it was #! How like Fate.", "To be undone by #! It is practically Greek."]
  :touched        => ["Love! I knew it! Who is she? I shall tell nobody, in the strictest confidence."]
  :disbelieved    => ["You plead #. I write fiction myself, Mr Pym, and I was there."]
  :blame_accepted => ["To think that it was #! I shan't breathe a word."]
  :blame_relished => ["Naturally it was #. That man snored through my Ode to Silence."]
  :blame_rejected => ["It was not #. I checked my notes."]
  :affronted      => ["I, jog you? I do not jog. I drift."]
  :compensated    => ["What a gesture! So much better than a feeling.", "I am above money, but I see it clearly from here."]
  :forgiven       => ["All is forgiven!", "I cast it to the winds.", "It is forgiven, and I have torn out the page."]
  :rankles        => ["One tiny thorn remains.", "It is down to a couplet's worth of pain."]
  :unforgiven     => ["The wound gapes yet.", "I cannot forgive it. I have got a whole canto out of it."]
  :omission       => ["But you have cut the best scene! Where is the chapter on %?"]
  :compared_notes => ["I have had the most delicious talk with #."]
  :deceived       => ["And I wept real tears!", "So it was all fiction, and not even mine."]
  :warm           => ["I am thinking of dedicating something to you."]
  :civil          => ["You shall be a minor character, but a sympathetic one."]
  :cold           => ["I have been noticing how much rhymes with Pym. Dim. Grim."]
  :furious        => ["You are to be in my next novel, and to die in it."]
  :invitation     => ["You must come to my Thursdays! Everyone is longing to see what you will do."]
  :rejection      => ["My Thursdays are full. So, in your case, are the other days."]
}

test "every guest has words for every cue" {
  line = say(each(Guest.all), each(Cue.all), each(0..3), "the hat", "a wasp")
  expect not line.is_empty() and not line.contains("%") and not line.contains("#")
}

expect say(:bishop, :was_told, thing: "my hat", other: "the Colonel")
  == "The Colonel had confided in me about my hat, in a spirit of concern."
