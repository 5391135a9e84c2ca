# Notes

## Open questions
- Is blaming someone an "excuse", whose exposure undoes forgiveness? Taken as no. When word of it
  reaches the guest you blamed, that guest resents the slander, and what was forgiven stays forgiven.
- Whose replies "decide whether you are ever invited again"? Taken as everyone's: you need the
  Duchess, and two of the other four.

## Rules that must always hold
1. A guest resents only what they witnessed, were told by a guest who knew, or read in my letters.
2. An incident that a guest has fully forgiven stays forgiven, unless the excuse that I gave that
   guest for it is exposed.
3. Every letter that I send gets one reply before the verdict, and it addresses every admission in
   that letter.
4. I never spend a guinea that I don't have, and a letter that's refused costs me nothing.
5. The game can be won by thought, and is seldom won by silence or by confessing everything.
