#!/bin/sh
# Tests the output and exit codes of the built program, $PROGRAM. It runs in an empty folder.
set -e
set -u

# Runs a command, saves what it prints in the files out and err, and checks its exit code.
expect_exit() {
  expected_code=$1
  shift
  code=0
  "$@" > out 2> err || code=$?
  if [ "$code" != "$expected_code" ]; then
    echo "$*: expected exit code $expected_code, but got $code: $(cat err)"
    exit 1
  fi
}

expect_text() {
  grep -qF -- "$2" "$1" || { echo "expected '$2' in $1, but got: $(cat "$1")"; exit 1; }
}

echo 'He aha te take o tēnei hui? Ko te whānau te take.' > mi
echo 'They take the boat, and the family will take the road.' > en
echo '<p>They take the whānau.</p>' > in
echo '<p><span lang="en">They take the</span> <span lang="mi">whānau</span>.</p>' > expected
expect_exit 0 "$PROGRAM" -m mi -e en in
diff expected out

expect_exit 0 "$PROGRAM" -m mi -e en in -o in
diff expected in

ln -s mi link
expect_exit 2 "$PROGRAM" -m mi -e en in -o link
expect_text err 'is one of the samples'

ln en hard-link
expect_exit 2 "$PROGRAM" -m mi -e en in -r hard-link
expect_text err 'is one of the samples'

# The list never replaces an article that comes by standard input.
expect_exit 2 "$PROGRAM" -m mi -e en -r in < in
expect_text err 'in is the article'
diff expected in

# Nor does it replace the file that the article is printed to.
expect_exit 2 "$PROGRAM" -m mi -e en in -r out
expect_text err 'out is also the output'

ln -s new link-to-new
expect_exit 2 "$PROGRAM" -m mi -e en in -o link-to-new -r new
expect_text err 'new is also the output'

# A pipe has no name to compare, as with the shell's `-o >(command)`.
"$PROGRAM" -m mi -e en in -o /dev/fd/3 3>&1 | diff expected -

echo 'an old list' > list
expect_exit 0 "$PROGRAM" -m mi -e en -r list < in
diff expected out
diff /dev/null list
cat in | expect_exit 0 "$PROGRAM" -m mi -e en -r list
diff expected out

# An empty standard input never wipes the output file, wherever it comes from.
: > empty
expect_exit 1 "$PROGRAM" -m mi -e en -o in < /dev/null
expect_exit 1 "$PROGRAM" -m mi -e en -o in < empty
false | expect_exit 1 "$PROGRAM" -m mi -e en -o in
expect_text err empty
diff expected in

# Nor does an empty article that has a name, as with the shell's `<(command)`.
for name in /dev/stdin /dev/fd/3 /dev/null empty; do
  false | expect_exit 1 "$PROGRAM" -m mi -e en "$name" -o in 3<&0
  expect_text err empty
  diff expected in
done

# The answers file is never written, by any name.
echo '<h1>take</h1>' > asked
echo 'asked:1: English! [take]' > said
cp said original
ln -s said link-to-said
ln said hard-link-to-said
for name in link-to-said hard-link-to-said; do
  for options in "-a said -o $name" "-a said -r $name" "-a $name -o said" "-r $name"; do
    expect_exit 2 "$PROGRAM" -m mi -e en asked $options
    expect_text err answers
  done
done
expect_exit 2 sh -c '"$PROGRAM" -m mi -e en asked -a said >> said'
expect_text err answers
cmp original said

# Answers may come through a pipe, and a list may still go to one, or to a log.
cat said | expect_exit 0 "$PROGRAM" -m mi -e en asked -a /dev/stdin
expect_text out '<h1><span lang="en">take</span></h1>'
"$PROGRAM" -m mi -e en asked -o tagged -r /dev/stdout | grep -qF '[take]'
echo earlier > log
"$PROGRAM" -m mi -e en asked -o tagged -r /dev/stderr 2>> log
expect_text log '[take]'

# A list that can't be shown is lost output, like any other.
echo '<h1>take</h1>' > doubtful
expect_exit 3 sh -c '"$PROGRAM" -m mi -e en doubtful -o tagged 2> /dev/full'

expect_exit 2 "$PROGRAM" -m mi -e en missing
expect_text err 'no such file or folder'

expect_exit 0 "$PROGRAM" --help
expect_text out usage
