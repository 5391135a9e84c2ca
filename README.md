# Apologies to the Duchess

Your trousers split at the reception, and five more calamities followed. You have from Monday to
Saturday to write to five guests, without knowing how much each of them noticed. They bristle at
what you leave out, are astonished by what they had missed, and compare notes in the afternoons.
To be invited again, you need the Duchess and two of the others by Sunday. She can forgive five
incidents, but never all six.

## Playing

    stet build
    tmp/main             # a new evening
    tmp/main --seed 7    # the same evening every time

Type one command on each line. `help` lists them all, with the etiquette. With `--seed 7`, try:

    write colonel
    admit the trifle and the shawl
    plead a wasp for the shawl
    blame the Bishop for the trifle
    offer amends for the trifle
    send
    wait
    notes

## What's proved
These hold for any evening and any letters. The claims are in src/weeks.stet, and rest on
src/minds.stet and src/opinions.stet.
- A guest resents an incident only if they witnessed it, were told by a guest who already knew and
  whom they have met, or read of it in a letter that you sent them. Nobody hears that you blamed
  someone unless a letter of yours did. Nobody turns you away without a grievance.
- A forgiven incident stays forgiven, unless an excuse that the guest had believed for it is marked
  as exposed. What exposes an excuse is only tested.
- The Duchess never invites you once your letters to her have brought up six incidents. That claim
  is in src/verdicts.stet. That she forgives five, and says why she won't forgive the sixth, is only
  tested.
- A posted letter's reply holds a remark for each of its sentences, is handed over unchanged, and
  isn't outstanding at the verdict. Putting those remarks into words is only tested.
- The purse never goes below zero, and falls by just the amends that were sent. A letter that the
  post refuses changes nothing.

## What's only tested
- The printed reply names and answers every admission, over generated weeks.
- How much each sentence helps or hurts, what guests pass on, and the endings.
- What you remember of the evening is true, and the notes show nothing before the post does.
- Reading commands, and that no sequence of them crashes the game.
- The balance, over evenings 0 to 199. A simple but thoughtful player wins 79 of them, and meets
  every ending. Silence and excusing everything each win at most 4. Confessing everything wins at
  most 20, in weeks with generated readers, days and amends.

## The search for a recipe
A recipe is a week that sends the same letters on every evening, with any admissions, excuses, blame
and amends. It names an incident by its position in the evening. The best that's been found wins 71
of evenings 0 to 199, against the thoughtful player's 79. It's in test/recipes.stet, and the tests
play it.

A recipe that wins 68 came from 152 runs of simulated annealing, which tried 216 million weeks,
counting repeats. They ran on a faster scratch copy of the rules, which isn't kept here.
slow/search.stet searches the real rules, and took that recipe to 71. It found nothing better in
400,000 more weeks that started from there:

    stet build slow/search.stet -o tmp/search
    tmp/search --steps 100000    # about five minutes

Neither search is exhaustive, so a better recipe may exist.
