#!/bin/sh
# Runs a whole dictionary's worth of prose, and some extreme shapes, through the built program.
set -e

echo 'He aha te take o tēnei hui? Ko te whānau te take.' > mi
echo 'They take the boat, and the family will take the road.' > en

# Prints a text a number of times, with nothing between.
repeat() { yes "$2" | head -n "$1" | tr -d '\n'; }

# Checks that only spans are added to a file, and that a second run changes nothing.
check() {
  "$PROGRAM" -m mi -e en "$1" -o tagged -r list
  grep -q '<span' tagged
  sed -e 's/<span lang="[a-z]*"\( data-review=""\)\{0,1\}>//g' -e 's|</span>||g' tagged | cmp - "$1"
  cp tagged first
  "$PROGRAM" -m mi -e en tagged -o tagged -r second-list
  cmp first tagged
  cmp list second-list
}

yes '<dt>take<dd>He aha te <b>take</b> o tēnei hui? They take the whānau.' | head -n 100000 > entries
check entries
test "$(grep -c '? \[take\]$' list)" = 100000

{ repeat 100000 '<b>te '; repeat 100000 'the</b> '; echo; } > deep
check deep

{ repeat 100000 '<b>te</b> '; echo; } > wide
check wide

{ repeat 100000 'wha<b>ka</b>'; echo; } > one-word
check one-word

{ repeat 100000 '<html><body></p></hr>te '; echo; } > pasted
timeout 20 "$PROGRAM" -m mi -e en pasted -o tagged -r list
check pasted

# Answers all of a file's doubts alike. None may be left, and a second run may change nothing.
settle() {
  "$PROGRAM" -m mi -e en "$1" -o settled -r list
  sed "s/: [^ ]*? /: $2! /" list > answers
  timeout 60 "$PROGRAM" -m mi -e en "$1" -a answers -o settled 2> left
  diff /dev/null left
  if grep -q data-review settled; then echo "$1 still has a guess"; exit 1; fi
  cp settled first
  timeout 60 "$PROGRAM" -m mi -e en settled -a answers -o settled 2> left
  cmp first settled
  test "$(grep -c 'unused answer' left)" = "$(wc -l < answers)"
}

entry='<dt>take<dd>He aha te <b>take</b> o tēnei hui? They take the whānau, and the family will take the road.'
yes "$entry" | head -n 150000 > dictionary
test "$(wc -c < dictionary)" -gt 15000000
settle dictionary Māori
test "$(grep -c '^<dt><span lang="mi">take</span><dd>' settled)" = 150000

guess='<span lang="en" data-review="">'
{ repeat 150000 "<p>${guess}take me</span>"; echo; } > one-line
settle one-line 'mi en'

{ repeat 20000 "${guess}a b "; repeat 20000 '</span>'; echo; } > nested
settle nested "$(repeat 20000 'mi en ')"

# Tags a file with some headwords, and checks how many sure Māori spans begin with a text.
count_named() {
  file=$1 text=$2 expected=$3
  shift 3
  timeout 60 "$PROGRAM" -m mi -e en "$file" -o named -r list "$@"
  test "$(grep -o "<span lang=\"mi\">$text" named | wc -l)" = "$expected"
}

count_named dictionary 'take</span><dd>' 150000 -w take $(seq 5000 | tr 0-9 a-j | sed 's/^/-w /')
diff /dev/null list

{ repeat 100000 '<b>the '; repeat 100000 '</b>'; echo; } > deep-words
count_named deep-words the 1 -w the
count_named deep-words the 20000 -w "$(repeat 20000 'the ')"

{ repeat 100000 '<b>1'; repeat 30000 the; repeat 100000 '</b>'; echo; } > deep-word
count_named deep-word 1the 1 -w "$(repeat 30000 the)"
