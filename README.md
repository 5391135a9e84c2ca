# Apologies to the Duchess

Your trousers split at the reception, and five more calamities followed. You have from Monday to
Saturday to write to five guests, without knowing how much each of them noticed. They bristle at
what you leave out, are astonished by what they had missed, and compare notes in the afternoons.
To be invited again, you need the Duchess and two of the others by Sunday.

## Playing

    stet build
    tmp/main             # a new evening
    tmp/main --seed 7    # the same evening every time

Type one command on each line. `help` lists them all, with the etiquette. With `--seed 7`, try:

    write colonel
    admit the trifle and the shawl
    plead a wasp for the shawl
    blame the Bishop for the trifle
    offer amends for the trifle
    send
    wait
    notes

## What's proved
These hold for any evening and any letters. The claims are in src/weeks.stet, and rest on
src/minds.stet and src/opinions.stet.
- A guest resents an incident only if they witnessed it, were told by a guest who already knew and
  whom they have met, or read of it in a letter that you sent them. Nobody hears that you blamed
  someone unless a letter of yours did. Nobody turns you away without a grievance.
- A forgiven incident stays forgiven, unless an excuse that the guest had believed for it is marked
  as exposed. What exposes an excuse is only tested.
- A posted letter's reply holds a remark for each of its sentences, is handed over unchanged, and
  isn't outstanding at the verdict. Putting those remarks into words is only tested.
- The purse never goes below zero, and falls by just the amends that were sent. A letter that the
  post refuses changes nothing.

## What's only tested
- The printed reply names and answers every admission, over generated weeks.
- How much each sentence helps or hurts, what guests pass on, and the endings.
- What you remember of the evening is true, and the notes show nothing before the post does.
- Reading commands, and that no sequence of them crashes the game.
- The balance. Over 200 evenings, a simple but thoughtful strategy wins between 35% and 75%, while
  silence, confessing everything and excusing everything each win at most 2%.
