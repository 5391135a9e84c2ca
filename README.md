# Apologies to the Duchess

Your trousers split at the reception, and five more calamities followed. You have from Monday to
Saturday to write to five guests, without knowing how much each of them noticed. They bristle at
what you leave out, are astonished by what they had missed, and compare notes in the afternoons.
To be invited again, you need the Duchess and two of the others by Sunday. She can forgive five
incidents, but never all six. She always misses at least one at the reception, though that's no
promise that every evening can be won. Once your memory, your own letters, the post and Mossop have
between them shown that she knows of all six, you're warned each morning before Sunday, in your
notes and on a fresh sheet to her.

Your man Mossop makes two trips a day. In place of carrying a letter, he can ask below stairs what
one guest knows, or who knows of one incident, and report the next morning. The week's first two
enquiries are free, and each later one costs one of the four guineas that you have for amends.

## Playing

    stet build
    tmp/main             # a new evening
    tmp/main --seed 7    # the same evening every time

Type one command on each line. `help` lists them all, with the etiquette. With `--seed 7`, try:

    ask about the Duchess
    write colonel
    admit the trifle and the shawl
    plead a wasp for the shawl
    blame the Bishop for the trifle
    offer amends for the trifle
    send
    wait
    notes

## What's proved
These hold for any evening, letters and enquiries, unless the program panics. They're about the
rules inside the game. Reading what you type, and all that's printed, are only tested.
- The Duchess starts the week unaware of at least one of the evening's incidents. Which one she
  misses is only tested.
- A guest resents an incident only if they witnessed it, were told by a guest who already knew and
  whom they have met, or read of it in a letter that you sent them.
- A forgiven incident stays forgiven, unless an excuse that you gave that guest for it is exposed.
- An excuse that was believed is exposed if, and only if, you give that guest another for the same
  incident, or they meet a guest who had a plain view, believes another or has found one out. If you
  keep to one excuse for something that nobody saw plainly, it's never exposed. Which excuses are
  believed in the first place is only tested.
- Admitting an incident just after your excuse is exposed leaves it more resented than admitting it
  just before. That being caught out never pays over several letters is only tested.
- Nobody hears that you blamed someone unless a letter of yours did, and nobody forgets it. A reader
  remembers your blame, believed or not, if it falls on them or they hadn't forgiven the incident.
  They ignore other blame while the incident stays forgiven. When two guests meet, each hears all
  the blame that the other remembers.
- A guest invites you if, and only if, they don't know that you blamed them and have at most one
  point of resentment (one `!` in your notes). You win if, and only if, the Duchess and two others
  invite you.
- You can't win once your letters to the Duchess have brought up six incidents, or she knows of six.
  That she can forgive five, and says why she won't forgive the sixth, is only tested.
- The game decides to warn you only if the Duchess really knows of six incidents. It never goes back
  on that, and you can't then win. That it warns you at all, and when, is only tested. She may know
  of all six without your being warned.
- Each letter that you send gets one reply before the verdict, with a remark on each of your
  sentences. The day on which it comes is only tested.
- Each enquiry gets one report, the next morning, in the order asked. It covers all of the evening's
  incidents or all five guests, and is right about who had a plain view and who knows that morning.
- Making an enquiry changes no guest's mind, and no letter of yours or theirs. That the rest of the
  week then brings the same post and verdict is only tested.
- Your purse never goes below zero, and falls by just the amends that were sent, and a guinea for
  each enquiry after the second. Mossop never makes more than two trips in a day.
- Mossop refuses a letter or an enquiry if, and only if, it's too late in the week, he has no trip
  left, you can't pay, it names an incident that never happened, you're waiting for that reader's
  reply, or you've made that enquiry already today. A refusal changes nothing. That you must first
  send or burn an unfinished letter is only tested.
- Once sentences are accepted, or you're told that the letter says that already, the letter has each
  of them. Finding them all in your line, and adding none twice, are only tested.
- A command that's understood and then refused changes nothing in the game. That the same goes for a
  line that isn't understood is only tested.

The claims are in src/evening.stet, src/weeks.stet, src/minds.stet, src/opinions.stet,
src/verdicts.stet, src/notebook.stet and src/game.stet.

## What's only tested
- How much each sentence helps or hurts, what an exposure costs, which incidents guests pass on,
  when the post comes, and the ways to lose. Over a thousand whole weeks are compared, at every
  step, with a plain model of NOTES.md in src/model.tests.
- Being caught out never pays. From an exposure on, the guest resents the incident more than if the
  same letters to them had had no excuse for it, unless it's forgiven either way, or you've brought
  up all six with the Duchess. That's tried on drawn weeks, and on every run of five short letters
  and meetings for the Colonel.
- What "wait" prints, in drawn weeks that are typed into the game. Each reply names and answers
  every admission, and the gossip, the moods, the reports and the verdict agree with the model.
- The notes and a fresh sheet show each guest as their last letter and Mossop's reports left them.
  Two games that differ by one sighting, or by whom Miss Quill visits, print the same until their
  post or the facts of a report differ. But whom she visits can be worked out from the rest of the
  diary.
- The warning is printed just when the pages and your letters have shown all six, and never on
  Sunday or on another guest's sheet. It changes no letter, report or verdict.
- What you remember of the evening is true, on all 100,000 evenings that a new game draws from.
- Reading commands, with every name that they take. A word that's quoted as unknown is one that you
  typed, and is never a guest's possessive. Only an incident's owner passes as its owner. A line
  sends, burns, waits or quits only if it plainly asks to. No sequence of commands crashes the game.
- The balance, over evenings 0 to 199. A simple but thoughtful player, who has only the printed text
  to go on, wins 77 of them and meets every ending. That rises to 134 if they first spend Monday
  asking about the Duchess and the Colonel, and then admit just what each knows, with amends for the
  reader's own things. Silence and excusing everything each win at most 4. Confessing everything
  wins at most 20, in weeks with generated readers, days and amends.

No rule is left to a check at run time. An index, a sum or a `require` that the compiler can't prove
safe keeps a guard, and it isn't proved that those never fail.

## The search for a recipe
A recipe is a week that sends the same letters on every evening, with any admissions, excuses, blame
and amends. It names an incident by its position in the evening. The best that's been found wins 65
of evenings 0 to 199, against 77 for the thoughtful player who never asks. It's in
test/recipes.stet, and the tests play it.

slow/search.stet found it by simulated annealing, starting from an earlier recipe that wins 63. Its
runs on today's rules have tried 400,000 weeks, counting repeats, and those that started from
nothing reached at most 7:

    stet build slow/search.stet -o tmp/search
    tmp/search --steps 100000    # about five minutes

The search isn't exhaustive, so a better recipe may exist.
