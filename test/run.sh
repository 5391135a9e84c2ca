#!/bin/sh
# Plays the built program, $PROGRAM. It runs in an empty folder.
set -eu

expect_text() {
  grep -qF -- "$1" out || { echo "expected '$1', but the output ends: $(tail -n 30 out)"; exit 1; }
}

# A whole week, played to a win, in lines that fit a terminal.
"$PROGRAM" --seed 7 < "$(dirname "$0")/winning-week.txt" > out
expect_text 'YOU ARE INVITED AGAIN'
expect_text 'WHAT THEY ACTUALLY NOTICED'
if grep '.\{80\}' out; then echo 'those lines are too wide'; exit 1; fi

# Each line is answered while the input is still open.
mkfifo keys
"$PROGRAM" < keys > out &
exec 3> keys
echo help >&3
tries=0
until grep -q ETIQUETTE out || [ "$tries" -ge 200 ]; do tries=$((tries + 1)); sleep 0.1; done
expect_text ETIQUETTE
exec 3>&-
wait $!

# A line of 9 MB, and then 100,000 lines.
{
  echo write aunt
  printf 'admit'
  yes ' trousers' | head -n 1000000 | tr -d '\n'
  echo
  yes read | head -n 100000
  echo send
} | "$PROGRAM" > out
expect_text 'Your man runs round with it'

# An enquiry of 9 MB, and then 100,000 that are refused.
{
  printf 'ask'
  yes ' trousers' | head -n 1000000 | tr -d '\n'
  echo
  yes 'ask trousers' | head -n 100000
  echo wait
} | "$PROGRAM" > out
[ "$(grep -c '^Mossop, on the trousers:' out)" -eq 1 ] || { echo 'expected one report'; exit 1; }

# A million possessives before a slip, and a million small words before what's to be posted.
{
  printf 'write aunt\nadmit'
  yes " Bishop's" | head -n 1000000 | tr -d '\n'
  printf ' orchidd\npost'
  yes ' the' | head -n 1000000 | tr -d '\n'
  echo ' letter'
} | "$PROGRAM" > out
expect_text '"orchidd" is not in your'
expect_text 'Your man runs round with it'

# The warning, on 10,000 pages of notes and as many sheets, after Tuesday's own.
{
  printf 'ask duchess\nwait\n'
  yes notes | head -n 10000
  yes 'write duchess' | head -n 10000
} | "$PROGRAM" --seed 2 > out
[ "$(grep -c '^The Duchess knows of all six' out)" -eq 20001 ] || { echo 'wrong warnings'; exit 1; }
