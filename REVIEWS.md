# Reviews

## 2027-01-07, at 2ae9fe6
This looked where the review below didn't. It found one small bug, and has one question for the
owner. The code hasn't changed since that review, so its two bugs are still open.

### Bug
1. **`next letter` ends the day, and on Saturday the game.** With `--seed 7`, type `wait` five
   times, and then `write colonel`, `admit trifle` and `send`. One trip is left. Type `next letter`.
   - Right answer: it begins another letter, or is refused and costs nothing. It doesn't ask for the
     morning, and neither `help`, README.md nor NOTES.md says that "next" means `wait`.
   - What it did: it went straight to Sunday's verdict and exited, so the Duchess can't be written
     to. On an earlier day, it loses that day's remaining trips. Put before the last `write duchess`
     in test/winning-week.txt, it turns "YOU ARE INVITED AGAIN" into "NOT INVITED".
   - `the post` is misread too. The game uses those words only for the letters that arrive, but they
     send the letter on the desk. After `write duchess` they send her a blank sheet, which can't be
     taken back, and she can't be written to again for three days.

### For the owner to decide
**Should a line be told "The letter says that already" when only part of it is there?** With
`--seed 7`, type `write colonel`, `admit trifle`, and then `admit the trifle and the harp`. That's
the whole answer, but the letter doesn't mention the harp, and the harp isn't added. A player who
believes it and types `send` has the Colonel bristle at the harp's omission. A test expects this
answer, so it looks deliberate, but neither README.md nor NOTES.md gives the rule.

### What was tried, and held
- The wording of the post, in 3,000 random weeks with short and very long letters, `undo` and
  `burn`. Each of 24,078 letters was matched with a model that isn't committed: how the writer knew
  of each incident, the answer to each sentence, what's forgiven, omissions, postscripts and the
  closing mood. All agreed, and no line was too wide. The model was written after reading the code.
- Rule 7, where README.md says that a better recipe may exist. A faster search of 369 million weeks,
  counting repeats, never beat 65 wins, against the thoughtful player's 77. It ran on a copy of the
  rules in C, which gives README.md's 63 and 65 for the two known recipes. Runs that started from
  nothing reached at most 51. It isn't exhaustive either.
- About 75 odd commands, a last line with no line feed, a line of 300 MB, and the game piped into
  itself. A full disk, a closed input or output, and a folder as input each give a message and exit
  code 1. A new game's number replayed its opening with `--seed`.

## 2027-01-07, at bfbe03e
Two bugs were found, and there's one question for the owner.

### Bugs, worst first
1. **Being caught in a lie can still pay, and can win the game.** With `--seed 557`, type each of
   these commands on a line of its own:

       Monday     write quill; plead a wasp for the trousers; admit bust pug hat; send; wait
       Tuesday    write quill; send; wait
       Wednesday  write quill; admit trousers; send; wait
       Thursday   write duchess; admit pug hat; send; wait
       Friday     wait
       Saturday   write aunt; admit trousers; send; wait

   Then play it again without the plea.
   - Right answer: Miss Quill sees through the wasp at once, so the trousers should end up more
     resented in the first week. Rule 8 of NOTES.md says "An exposure and then an admission leave an
     incident more resented than the admission alone would have."
   - What it did: they end up less resented. The liar keeps her, and gets "YOU ARE INVITED AGAIN".
     Without the lie she turns you away, and the ending is "NOT INVITED".
   - It needs no empty letter. With `--seed 7`, write to the Colonel three days running. Monday:
     `admit trousers shawl` and `plead wasp trifle`. Tuesday: `admit harp` and `amends harp`.
     Wednesday: `admit trifle`. Thursday's `notes` give the trifle 3 points, or 4 without the plea.

2. **Any possessive before an incident is ignored, even if it isn't the owner.** Use `--seed 7`.
   - Right answer: each line below is refused, and costs nothing. NOTES.md allows an incident's
     owner, and says "Any other possessive is refused", as is a piece of a name, such as "Grace".
   - After `ask duchess`, `ask colonel` and `wait`, `ask about the Duchess's orchid` spends a trip
     and a guinea on the orchid, which is the Bishop's. On Monday, `ask about the Duchess's and the
     trifle` spends an enquiry on the trifle alone.
   - After `write colonel`, `admit the harp's and the trifle` adds only the trifle, without a word
     about the harp. If that's sent, he bristles at the harp's omission.
   - It also accepts `admit the Bishop's trifle`, `admit xyzzy's trifle`, `admit Grace's train` and
     `admit Laviniaa's shawl`, though it refuses `admit Aunt Laviniaa's shawl`.

### For the owner to decide
**Should the warning come even when nothing has shown that the Duchess knows of all six?** This is
the open question in NOTES.md. Holding it back is deliberate, but allows the harm that the ticket
describes. With `--seed 2` she knows of all six by Tuesday. Wait until Thursday, and then type
`write duchess`, `amends trousers bust punch shawl` and `send`. All four guineas go, and no morning
has the warning, nor do that sheet and that day's notes. In the random weeks below, she knew of six
by Saturday morning in 24,734, and 12,140 of those hadn't been warned by then.

### What was tried, and held
- 50,000 random weeks were typed into the built program, and compared with a separate model that
  isn't committed. The refusals, the purse, each letter's day and the incidents that it names, the
  reports, the notes' table, Sunday's table and who wins all agreed. So did the warning, as NOTES.md
  gives it, on every morning, page of notes and sheet. The ticket's seven cases warn as it says.
- README.md doesn't promise that every evening can be won. A search that knew what each guest saw
  found a winning week for all 100,000 that a new game draws from, and each won in the built
  program, with no warning.
- The largest, smallest and malformed seeds, capitals, tabs, CR LF, a byte-order mark, control
  characters, bytes that aren't UTF-8, lines of 9 MB and 100,000 lines. None crashed it or was slow.
