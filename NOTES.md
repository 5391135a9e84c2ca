# Notes

## Rules that must always hold
1. A guest resents only what they witnessed, were told by a guest who knew, or read in my letters.
2. An incident that a guest has fully forgiven stays forgiven, unless the excuse that I gave that
   guest for it is exposed.
3. Every letter that I send gets one reply before the verdict, and it addresses every admission in
   that letter.
4. I never spend a guinea that I don't have. A line, a letter or an enquiry that's refused costs me
   nothing, and leaves the day and my letter as they were.
5. The game can be won by thought. Of evenings 0 to 199, a player who reads the clues and the
   replies wins 70 to 150, and meets every ending. Silence wins at most 4. A simple, thoughtful
   player who also asks, going only by what's printed, wins 100 to 150.
6. A week that confesses all six in every letter wins at most 20 of those evenings, whichever guests
   and days it picks, and wherever the guineas go.
7. The best week that a search finds, among those that send the same letters on every evening, wins
   fewer of them than the player who doesn't ask.
8. Being caught out never pays, over any number of letters. From an exposure on, the guest who
   caught me out resents that incident more than if the same letters to them had had no excuse for
   it, unless it's fully forgiven either way. This compares just the letters to that guest, and not
   what I wrote to anyone else. It needn't hold of a Duchess to whom I've brought up all six. An
   exposure and then an admission leave an incident more resented than the admission alone would
   have.
9. On no evening does the Duchess start the week knowing all six incidents.
10. A word that's quoted as unknown is one that I typed, capitals and control characters aside, and
    is never a guest's rightly spelled possessive.
11. Each enquiry gets one true report, the next morning.
12. Asking moves no guest. The same letters on the same days bring the same post and verdict, with
    or without enquiries.
13. Until Sunday, I'm shown nothing of what a guest knows, beyond what I remember, what the post has
    brought and what my man has reported.
14. The warning that the Duchess knows of all six never cries wolf. Whenever I see it she does, and
    that week never ends in an invitation. Once given, it's on every later morning before Sunday, in
    the notes and on her sheet. It changes no letter, report or verdict.
15. Once a line that adds sentences is accepted, or is told that the letter says that already, the
    letter has that sentence for every incident in the line.

## Other rules

### Resentment
- Resentment is counted in points. An incident costs 2, or 4 with the guest who owned the thing. The
  Duchess counts the trousers as hers. First reading of it in your letter adds 5.
- Each letter adds 1 to every resented incident that no letter to that guest has yet mentioned.
- A sentence that works removes 2. A guest's favorite excuse, or blaming their enemy, removes 3. An
  incident is forgiven at 0.
- A guest's letters are warm at a total of 0, civil at 1, cold up to 4, and otherwise furious.
  They're always furious once the guest knows that you blamed them.
- An admission works once for each incident. Amends work again in a later letter, and are paid even
  if the incident was already forgiven. Each excuse and each scapegoat can be tried once on each
  guest, even if that try was wasted.
- Within a letter, excuses are weighed first, then blame, admissions and amends. That order also
  decides which incident is the sixth.
- Blame adds 1 with a guest who had a plain view and still resents the incident, unless it falls on
  themselves, on their enemy or on a scapegoat that they've had before.
- Blame is passed on, believed or not. But if the incident was forgiven before the letter came, and
  stays so, the blame is ignored and goes no further, unless it falls on the reader. Blame isn't an
  excuse, so its discovery takes back no forgiveness.

### Exposure
- An excuse is exposed at once if its reader believes another for that incident, or had a plain view
  and still resents it. One that's believed is exposed when its reader meets a guest who had a plain
  view, believes another, or has found one out. One that was wasted exposes nothing later. The
  incident may then be admitted again, even in the letter that exposed it, but not excused.
- An exposure gives back the points that the believed excuse and the admission had really taken off,
  but not those of amends or blame. Then it raises the incident to at least its cost of 2 or 4, and
  adds 1. It also adds 1 for each letter to that guest from the first with an excuse for the
  incident, even a wasted one, stopping before the first that admits it, blames anyone for it or
  makes amends for it. If one did that earlier, none counts. A letter that comes after the exposure
  is charged as it's read, and its reply lists the incident as left out, unless the letter names it.

### The Duchess
- Where she would have noticed all six incidents, she misses the last one that you don't remember
  her noticing. It's never the trousers, the bust or the train.
- The sixth incident that your letters mention to her is the last straw. No sentence about it works,
  then or later. An excuse for it goes unread, so can't be exposed, but amends are still paid and
  blame is still passed on.
- You're warned that she knows of all six as soon as you've been shown that she knows of each,
  forgiven or not. You've been shown one if you remember her noticing it, you sent her a letter that
  mentions it, a letter of hers names it, or Mossop reports that she knows of it. So you have if
  another guest writes that she told them of it, gave away your excuse for it or passed on your
  blame for it. What you might work out from the diary doesn't count.
- The warning has a line of its own: before "This afternoon" from Tuesday to Saturday, between the
  moods and the reports in the notes, and before "On your conscience" on a sheet to her. If a letter
  of yours completes the six, the notes have it at once, even on Monday.

### The post
- No letter goes to a guest whose reply you're waiting for. A letter may be empty. It's read at
  once, before that afternoon's meeting.
- At a meeting, guests pass on the incidents that they resent, or have heard someone blamed for.
- A reply takes 1 to 3 days, but comes by Sunday. Gossip that's heard meanwhile becomes a
  postscript. Later gossip comes as a note. A guest who has had no letter writes only about being
  blamed. The notes then show that guest as lost, but not what they know.
- Your guineas are always given with the trips left and, from Monday to Friday, the price of the
  next enquiry. After the day's last trip you're only told to wait.

### Enquiries
- An enquiry is refused on Saturday, if it was already made that day, or while a letter with
  sentences is on the desk. One that's accepted puts a blank sheet away. You may ask about a guest
  whose reply you're waiting for.
- Reports follow the post, in the order asked, and tell how things stand that morning. For each
  incident of a guest, or each guest of an incident, forgiven or not, they say just one of: had a
  plain view, knows of it, doesn't know of it.
- In the notes' table, a report changes only a `?` or a `-`, to `plain`, `knows` or `-`. A reply, or
  any later letter, replaces that guest's column. Once there's a report, the key explains its marks,
  and every report is listed below with the day on which it came.
- A fresh sheet gives Mossop's latest word on its reader for each incident, from either kind of
  report, with its day. Once the reader has replied, it gives only the plain views.

### Commands
- The only other names for verbs are `confess` for `admit`, `plead` for `excuse`, `post` for `send`,
  `sleep` for `wait` and `exit` for `quit`.
- A line sends, burns, waits or quits only if its verb is the first word, or follows just "I".
  `post` sends only if "it" or "letter" comes after it. `quit` and `exit` take no word after them.
- A line adds and prints the sentences that are new to the letter, and skips the others. It's told
  "The letter says that already" only if none is new. Only the new ones need more guineas, and if
  one is refused, none is added.
- `ask` takes exactly one guest or one incident, by any name that works in a letter. An unknown
  word, or an incident that never happened, is refused as in a letter. Anything else gets the
  correct form, even a second verb or a possessive that's out of place. "Mossop" may come directly
  after `ask`, and one question mark may end an enquiry. Both are refused anywhere else.
- "Her Grace", "the Duchess of Wexcombe", "Colonel Thrupp", "Thrupp", "Aunt Lavinia", "marble bust",
  "regimental trifle", "Kashmir shawl" and "a hopeless love" work wherever the short name does. A
  piece of one, such as "Grace" or "marble hat", is refused, and so is a misspelled ending, as in
  "Aunt Laviniaa's pug".
- A command may give an incident's owner before it, by any name that works, as in "Aunt Lavinia's
  pug", with no "and" or comma between. Any other possessive is refused, as in "send the Bishop's
  letter", and so is any before the trousers.
- An unknown word is quoted without the question mark that ends its enquiry. If one follows an
  owner, as in "the Bishop's orchidd", or stands between an owner and their incident, that's the
  word which the refusal quotes.
- A game isn't saved. The end of the input ends it, with exit code 0.
