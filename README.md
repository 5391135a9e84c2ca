# Apologies to the Duchess

This is a game of letters, which you play in a terminal by typing one line at a time.

Your trousers split at the Duchess's reception, and five more calamities followed. You have from
Monday to Saturday to write to five guests, without knowing how much each of them noticed. They
bristle at what you leave out, are astonished by what they had missed, and compare notes in the
afternoons. On Sunday you learn whether you will ever be invited again.

## How to play

Build the game, and then start it:

    stet build
    tmp/main             # a new evening
    tmp/main --seed 7    # the same evening every time

You begin a letter with `write`, and add sentences that `admit` an incident, `plead` an excuse for
it, `blame` someone or offer `amends`. Then you `send` it, and `wait` for the next morning's post.
`notes` shows what you have learned, and `help` lists every command, with the etiquette.

Your man Mossop makes two trips a day, and each letter takes one. You can also spend a trip on an
enquiry with `ask`, and he will report the next morning what one guest knows, or who knows of one
incident. You have four guineas. Each offer of amends costs one, and so does each enquiry after the
week's first two.

To win, you need the Duchess and two of the others. A guest invites you if they have at most one
point of resentment left, shown as a `!` in your notes, and haven't learned that you blamed them.
The Duchess can forgive five incidents, but never all six, so there must be one that she never hears
of. NOTES.md has the rest of the rules.

### An example

This plays Monday of evening 7:

    tmp/main --seed 7 <<END
    ask about the Duchess
    write colonel
    admit the trifle and the shawl
    offer amends for the trifle
    send
    wait
    notes
    END

The Colonel's reply comes on Tuesday morning, and includes these lines:

    Saw my trifle at point-blank range. You sank quite slowly. Owned up like a
    man. Reparations received. Say no more.

    Caught the shawl out of my bad eye. Frank report. Like that. Consider it
    buried, with honours.

    Not a word about your trousers and the harp, I notice. We had a name for that
    in the regiment.

The notes then show what he still resents, and that the Duchess had a plain view of two incidents:

                duchess    colonel    bishop     aunt       quill
      trousers  plain      !!!        ?          ?          ?
      train     plain      -          ?          ?          ?
      trifle    -          forgiven   ?          ?          ?
      shawl     -          forgiven   ?          ?          ?
      orchid    -          -          ?          ?          ?
      harp      -          !!!        ?          ?          ?

## What's proved

`stet prove` shows that these hold for any evening, letters and enquiries, unless the program
panics. They're about the rules inside the game, and not about how it reads or prints a line.

- The Duchess starts the week unaware of at least one of the evening's incidents.
- A guest resents an incident only if they witnessed it, were told by a guest who already knew and
  whom they have met, or read of it in a letter that you sent them.
- A forgiven incident stays forgiven, unless an excuse that you gave that guest for it is exposed.
- An excuse that was believed is exposed if, and only if, you give that guest another for the same
  incident, or they meet a guest who had a plain view, believes another or has found one out. If you
  keep to one excuse for something that nobody saw plainly, it's never exposed.
- Admitting an incident just after your excuse is exposed leaves it more resented than admitting it
  just before.
- Nobody hears that you blamed someone unless a letter of yours did, and nobody forgets it. A reader
  remembers your blame, believed or not, if it falls on them or they hadn't forgiven the incident.
  They ignore other blame while the incident stays forgiven. When two guests meet, each hears all
  the blame that the other remembers.
- A guest invites you if, and only if, they don't know that you blamed them and have at most one
  point of resentment. You win if, and only if, the Duchess and two others invite you.
- A guest knows of every incident that your letters to them have brought up, and you can't win once
  the Duchess knows of six.
- The game decides to warn you that the Duchess knows of all six only if she really does. It never
  goes back on that, and you can't then win.
- Each letter that you send gets one reply before the verdict, with a remark on each of your
  sentences.
- Each enquiry gets one report, the next morning, in the order asked. It covers all of the evening's
  incidents or all five guests, and is right about who had a plain view and who knows that morning.
- Making an enquiry changes no guest's mind, and no letter of yours or theirs.
- Your purse never goes below zero, and falls by just the amends that were sent, and a guinea for
  each enquiry after the second. Mossop never makes more than two trips in a day.
- Mossop refuses a letter or an enquiry if, and only if, it's too late in the week, he has no trip
  left, you can't pay, it names an incident that never happened, you're waiting for that reader's
  reply, or you've made that enquiry already today.
- Once sentences are accepted, or you're told that the letter says that already, the letter has each
  of them.
- A command that's understood and then refused changes nothing in the game.

The claims are in src/evening.stet, src/weeks.stet, src/minds.stet, src/opinions.stet,
src/verdicts.stet, src/notebook.stet and src/game.stet. It isn't proved that the program never
panics, since an index, a sum or a `require` that the compiler can't prove safe is checked as it
runs.

## What's only tested

`stet test --scripts` tries everything else, on examples and on randomly drawn weeks.

- Over a thousand whole weeks are compared, at every step, with a plain model of the rules in
  src/model.tests. That checks how much each sentence helps or hurts, which excuses are believed,
  what an exposure costs, which incidents guests pass on, when the post comes, and the ways to lose.
- The Duchess can forgive five incidents, and says why she won't forgive the sixth. The one that
  she's made to miss at the reception is never the trousers or a thing of her own.
- Being caught out never pays over several letters, in the sense of rule 8 in NOTES.md. That's tried
  on drawn weeks, and on every run of five short letters and meetings for the Colonel.
- Each printed reply names and answers every admission. The gossip, the moods, the reports and the
  verdict are printed as the model has them.
- The same letters bring the same post and verdict, with or without enquiries.
- The notes and a fresh sheet show each guest as their last letter and Mossop's reports left them.
- No secret leaks. Two games that differ by one sighting, or by whom Miss Quill visits, print the
  same until their post or the facts of a report differ. But whom she visits can be worked out from
  the rest of the diary.
- The warning is printed just when you've been shown that the Duchess knows of all six, so she may
  know without your being warned. It changes no letter, report or verdict.
- What you remember of the evening is true, on all 100,000 evenings that a new game draws from.
- Commands are read rightly, with every name that they take. A word that's quoted as unknown is one
  that you typed, and only an incident's owner passes as its owner. A line sends, burns, waits or
  quits only if it plainly asks to.
- A line that isn't understood changes nothing, and no sentence is added twice. You must send or
  burn an unfinished letter before you go on. No sequence of commands crashes the game.
- The game can be won by thought, though there's no promise that every evening can be. Of evenings 0
  to 199, a simple but thoughtful player who has only the printed text wins 77, and meets every
  ending. That rises to 134 if they first spend Monday asking about the Duchess and the Colonel.
  Silence and excusing everything each win at most 4, and confessing everything wins at most 20.

## The search for a recipe

A recipe is a week that sends the same letters on every evening, without reading a word. It names an
incident by its position in the evening. slow/search.stet looks for the recipe that wins most often:

    stet build slow/search.stet -o tmp/search
    tmp/search --steps 100000    # this takes a few minutes

The best that's been found wins 65 of evenings 0 to 199, against 77 for the thoughtful player who
never asks. It's in test/recipes.stet, and the tests play it. The search isn't exhaustive, so a
better recipe may exist.
