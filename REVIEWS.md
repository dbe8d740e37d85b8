# Reviews

## 2027-01-09, at 76e55fb

Below, `langmarks` is the built program with `-m samples/maori.txt -e samples/english.txt`.

**Tried.** Some 150 articles by hand: headwords at the edge of each rule, left-out end tags,
references, addresses, and pages inside or after other pages. Files through links, pipes, closed
streams and odd names, and the command piped into itself. Answers that were joined, moved or given
twice. 60,000 generated HTML fragments, each tagged with and without headwords, then answered and run
again, and judged by Python's HTML parser: none panicked, changed its wording, or lost a language. A
50 MB article with a headword took under 5 seconds, and 20 extreme shapes under a second each. No
browser or speaker judged anything.

### Bugs, worst first

1. **An empty standard input wipes the `--out` file, if it's named `/dev/stdin`.**

       echo '<p>He aha te take?</p>' > a.html
       false | langmarks /dev/stdin -o a.html

   It should be refused with exit 1, as it is with `-` or no ARTICLE: README.md and NOTES.md say that
   an empty standard input is refused with `--out`. It exits with 0, says nothing, and leaves a.html
   with no bytes. (The ticket for that rule named only `-` and no ARTICLE.)

2. **After lines move, an answer can settle a run that it wasn't given for.** a.html is
   `<h1>take</h1>` and `<h2>take</h2>`, on lines 1 and 2. A speaker answers for the `<h2>`:

       a.html:1: Māori? [take]
       a.html:2: English! [take]

   Add a line at the top of a.html, and run `langmarks a.html -a list`. The answer should go unused
   and be reported: README.md says that "answers go unused once their lines have moved", and rule 10
   that an answer changes only the run that it was given for. Instead the `<h1>` becomes a sure
   `<span lang="en">` and leaves the list, with exit 0 and no warning. This does follow the rule that
   an answer fits by line number and excerpt, so the two rules disagree. A word that stands alone, as
   a headword does, has the same excerpt everywhere.

3. **A page that's pasted straight into a `<p>` or `<body>` overrides the outer page's languages.**
   NOTES.md describes this, but it breaks SPEC.md's "existing language tags are authoritative".

       <html><body><p lang="mi">Kia ora <html><body>te whare</body></html> more hope</p></body></html>

   All of it is in the `<p lang="mi">`, so it should come back unchanged. "more hope" gets a sure
   `<span lang="en">`. It also goes the other way:

       <html lang="en"><body><html lang="fr"><body>Bonjour</body></html><p>He aha te take?</p></body></html>

   "He aha te take" should be tagged Māori, as it is when a `<div>` holds the pasted page. It gets no
   tag, and isn't listed. Both runs exit with 0 and no warning.

4. **A plain-text sample is refused if `<` comes before a letter.** README.md says that samples are
   plain text or HTML, so a .txt file with `Write to Jo <jo@example.nz> about the boat.` should be
   learned from. The run exits with 1: `<jo@example.nz> is never closed`. So does one with
   `<https://teara.govt.nz/en>`, or an etymology such as `(<PPN *take)`.

5. **Pages that are joined end to end all get the last one's code.**

       <html lang="en-NZ"><body><p>The boat</p></body></html>
       <html lang="en-US"><body><p>The boat</p></body></html>

   The first span should say `en-NZ`, since NOTES.md says that a page's spans repeat its code. Both
   say `en-US`.

### For the owner to decide

Each of these exits with 0, and gives no warning of the trouble.

- **`-w` can't mend a tagged article** (the open question in NOTES.md). Tag `<h1>hope</h1>`, and then
  run that with `-w hope`: it stays English and unlisted. So does every article that was tagged before
  the option existed.
- **A headword that touches the next element is missed.** In
  `<b>hope</b><span class="pos">noun</span>`, where a style sheet gives the space, the word is
  "hopenoun". With `-w hope`, it's sure English. So is "whare" in
  `<span>whare</span><span>house</span>`.
- **A headword goes by spelling alone.** With `-w hope`, `We <em>hope</em> so` gets sure Māori.
- **Only the last `-a` counts.** With `-a one -a two`, the answers in `one` are neither used nor
  reported, though `-m`, `-e` and `-w` can be repeated. Their doubts stay listed.
- **Joining a list that has no final line break hides the next list's first answer,** which is read as
  part of another article's excerpt. Its doubt stays listed.
- **A mistyped answer isn't protected.** `--review` replaces a list whose only answers are written
  `English?! [take]` or `English [take]`.
- **Other empty inputs replace the `--out` file:** `langmarks <(false) -o a.html`, and
  `echo "$unset" | langmarks -o a.html`, which sends one line break.
- **The shell can lose the list or change a sample:** `-o f 2> f`, and `>> sample.txt`.
- **Some pages come back with no tags and an empty list, so they look finished:** one with
  `<html lang="en,mi">` or `<html lang="English">`, and anything inside `<article lang="en">`.
- **Templates and piped Markdown can be broken.** `{{ title }}` gets a span around "title", as does a
  string after `=>` in `<?php … ?>`. On standard input, a span can end inside Markdown's `` `code` ``.
- **A wrong label can be sure.** "mate" in "The word mate means death" is sure English, and so is
  untagged French, such as "Bonjour mon ami". In "teara.govt.nz", "teara" is sure Māori.
