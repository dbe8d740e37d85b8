#!/bin/sh
# Runs a whole dictionary's worth of prose, and some extreme shapes, through the built program.
set -e

echo 'He aha te take o tēnei hui? Ko te whānau te take.' > mi
echo 'They take the boat, and the family will take the road.' > en

# Prints a text a number of times, with nothing between.
repeat() { yes "$2" | head -n "$1" | tr -d '\n'; }

# Checks that only spans are added to a file, and that a second run changes nothing.
check() {
  "$PROGRAM" -m mi -e en "$1" -o tagged -r list
  grep -q '<span' tagged
  sed -e 's/<span lang="[a-z]*"\( data-review=""\)\{0,1\}>//g' -e 's|</span>||g' tagged | cmp - "$1"
  cp tagged first
  "$PROGRAM" -m mi -e en tagged -o tagged -r second-list
  cmp first tagged
  cmp list second-list
}

yes '<dt>take<dd>He aha te <b>take</b> o tēnei hui? They take the whānau.' | head -n 100000 > entries
check entries
test "$(grep -c '? \[take\]$' list)" = 100000

{ repeat 100000 '<b>te '; repeat 100000 'the</b> '; echo; } > deep
check deep

{ repeat 100000 '<b>te</b> '; echo; } > wide
check wide

{ repeat 100000 'wha<b>ka</b>'; echo; } > one-word
check one-word
