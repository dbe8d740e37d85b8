#!/bin/sh
# Tries every way for the article to come in and go out, with every name for the list. A run has to
# keep all three whole if they're different files, and to refuse if the list is one of the others.
set -e
set -u

echo 'He aha te take o tēnei hui?' > mi
echo 'They take the boat.' > en
echo '<h1>take</h1>' > original
"$PROGRAM" -m mi -e en original > tagged 2> /dev/null

langmarks() { "$PROGRAM" -m mi -e en -r "$list" "$@" 2> err; }

give_article() {
  case $input in
    name) langmarks in "$@" ;;
    redirect) langmarks "$@" < in ;;
    read-write) langmarks "$@" <> in ;;
    pipe) cat in | langmarks "$@" ;;
  esac
}

run() {
  case $output in
    new) give_article -o out ;;
    old) echo old > out && give_article -o out ;;
    link) give_article -o link-to-out ;;
    redirect) give_article > out ;;
  esac
}

is_right() {
  cmp -s original in || return 1
  case $list in
    *list) [ "$code" = 0 ] && cmp -s tagged out && grep -qF '[take]' list ;;
    *) [ "$code" = 2 ] ;;
  esac
}

for name in in out list; do ln -s "$name" "link-to-$name"; done

wrong=0
for input in name redirect read-write pipe; do
  for output in new old link redirect; do
    for list in list link-to-list in link-to-in out ./out link-to-out; do
      rm -f out list
      cp original in
      code=0
      run || code=$?
      if ! is_right; then
        echo "article by $input, output by $output, list in $list: exit code $code"
        wrong=$((wrong + 1))
      fi
    done
  done
done

[ "$wrong" = 0 ] || { echo "$wrong routes went wrong"; exit 1; }
