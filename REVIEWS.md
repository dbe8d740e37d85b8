# Reviews

## 2027-01-09, at 76e55fb

Below, `langmarks` is the built program with `-m samples/maori.txt -e samples/english.txt`.

**Tried.** Some 150 articles by hand: headwords at the edge of each rule, left-out end tags,
references, addresses, and pages inside or after other pages. Files through links, pipes, closed
streams and odd names, and the command piped into itself. Answers that were joined, moved or given
twice. 60,000 generated HTML fragments, each tagged with and without headwords, then answered and run
again, and judged by Python's HTML parser: none panicked, changed its wording, or lost a language. A
50 MB article with a headword took under 5 seconds, and 20 extreme shapes under a second each. No
browser or speaker judged anything.

### Bugs, worst first

1. **An empty standard input wipes the `--out` file, if it's named `/dev/stdin`.**

       echo '<p>He aha te take?</p>' > a.html
       false | langmarks /dev/stdin -o a.html

   It should be refused with exit 1, as it is with `-` or no ARTICLE: README.md and NOTES.md say that
   an empty standard input is refused with `--out`. It exits with 0, says nothing, and leaves a.html
   with no bytes. (The ticket for that rule named only `-` and no ARTICLE.)

2. **After lines move, an answer can settle a run that it wasn't given for.** a.html is
   `<h1>take</h1>` and `<h2>take</h2>`, on lines 1 and 2. A speaker answers for the `<h2>`:

       a.html:1: Māori? [take]
       a.html:2: English! [take]

   Add a line at the top of a.html, and run `langmarks a.html -a list`. The answer should go unused
   and be reported: README.md says that "answers go unused once their lines have moved", and rule 10
   that an answer changes only the run that it was given for. Instead the `<h1>` becomes a sure
   `<span lang="en">` and leaves the list, with exit 0 and no warning. This does follow the rule that
   an answer fits by line number and excerpt, so the two rules disagree. A word that stands alone, as
   a headword does, has the same excerpt everywhere.

3. **A page that's pasted straight into a `<p>` or `<body>` overrides the outer page's languages.**
   NOTES.md describes this, but it breaks SPEC.md's "existing language tags are authoritative".

       <html><body><p lang="mi">Kia ora <html><body>te whare</body></html> more hope</p></body></html>

   All of it is in the `<p lang="mi">`, so it should come back unchanged. "more hope" gets a sure
   `<span lang="en">`. It also goes the other way:

       <html lang="en"><body><html lang="fr"><body>Bonjour</body></html><p>He aha te take?</p></body></html>

   "He aha te take" should be tagged Māori, as it is when a `<div>` holds the pasted page. It gets no
   tag, and isn't listed. Both runs exit with 0 and no warning.

4. **A plain-text sample is refused if `<` comes before a letter.** README.md says that samples are
   plain text or HTML, so a .txt file with `Write to Jo <jo@example.nz> about the boat.` should be
   learned from. The run exits with 1: `<jo@example.nz> is never closed`. So does one with
   `<https://teara.govt.nz/en>`, or an etymology such as `(<PPN *take)`.

5. **Pages that are joined end to end all get the last one's code.**

       <html lang="en-NZ"><body><p>The boat</p></body></html>
       <html lang="en-US"><body><p>The boat</p></body></html>

   The first span should say `en-NZ`, since NOTES.md says that a page's spans repeat its code. Both
   say `en-US`.

### For the owner to decide

Each of these exits with 0, and gives no warning of the trouble.

- **`-w` can't mend a tagged article** (the open question in NOTES.md). Tag `<h1>hope</h1>`, and then
  run that with `-w hope`: it stays English and unlisted. So does every article that was tagged before
  the option existed.
- **A headword that touches the next element is missed.** In
  `<b>hope</b><span class="pos">noun</span>`, where a style sheet gives the space, the word is
  "hopenoun". With `-w hope`, it's sure English. So is "whare" in
  `<span>whare</span><span>house</span>`.
- **A headword goes by spelling alone.** With `-w hope`, `We <em>hope</em> so` gets sure Māori.
- **Only the last `-a` counts.** With `-a one -a two`, the answers in `one` are neither used nor
  reported, though `-m`, `-e` and `-w` can be repeated. Their doubts stay listed.
- **Joining a list that has no final line break hides the next list's first answer,** which is read as
  part of another article's excerpt. Its doubt stays listed.
- **A mistyped answer isn't protected.** `--review` replaces a list whose only answers are written
  `English?! [take]` or `English [take]`.
- **Other empty inputs replace the `--out` file:** `langmarks <(false) -o a.html`, and
  `echo "$unset" | langmarks -o a.html`, which sends one line break.
- **The shell can lose the list or change a sample:** `-o f 2> f`, and `>> sample.txt`.
- **Some pages come back with no tags and an empty list, so they look finished:** one with
  `<html lang="en,mi">` or `<html lang="English">`, and anything inside `<article lang="en">`.
- **Templates and piped Markdown can be broken.** `{{ title }}` gets a span around "title", as does a
  string after `=>` in `<?php … ?>`. On standard input, a span can end inside Markdown's `` `code` ``.
- **A wrong label can be sure.** "mate" in "The word mate means death" is sure English, and so is
  untagged French, such as "Bonjour mon ami". In "teara.govt.nz", "teara" is sure Māori.

## 2027-01-09, at a09126e

A second look at the same code, where the review above didn't go. Its bugs aren't repeated here.

**Tried.** Some 90 articles by hand: XHTML's entities and namespaces, comments, inline media, tables,
ruby, possessives, and a dictionary's abbreviations. Answers given over two rounds, and lists that an
editor had altered. Saving through links and streams, to a full disk, from six runs at once, and
while being killed: the file was always whole. 90,000 generated inputs, a third each of XHTML (judged
by an XML parser), damaged HTML and scraps of markup. The 79,000 that weren't refused were tagged,
answered and run again: none panicked or changed on a second run, and no XHTML lost its wording or a
language. 3,000 paragraphs were rewritten in 13 ways that shouldn't change a label, such as capitals,
references and CR LF, and only one way did (bug 3). 93 MB of samples took 16 seconds. 10,000 samples,
a list of two million lines and an answer with 300,000 languages each took under a second. No browser
or speaker judged anything.

### Bugs, worst first

1. **An XHTML entity with a macron in its name is split by a span, which breaks the page.** a.xhtml is
   well formed:

       <?xml version="1.0"?>
       <!DOCTYPE html [<!ENTITY Māori "M&#257;ori">]>
       <html xmlns="http://www.w3.org/1999/xhtml"><body><p>The &Māori; language</p></body></html>

   `&Māori;` should stay whole, as `&Maori;` does: NOTES.md says that an unknown reference isn't a
   word, and SPEC.md that the wording stays as written. `langmarks a.xhtml -o a.xhtml` exits with 0,
   says nothing, and saves `&<span lang="mi" xml:lang="mi">Māori</span>;`. An XML parser now refuses
   the whole page. `wh&ā;nau` and `&a:b;` are split too.

2. **Applying an answer can itself move lines, so that the next answer settles the wrong run.** This
   is bug 2 above, but nobody edits the article, so README.md's advice doesn't prevent it. In a.html,
   a formatter has wrapped a guess's tag:

       <h1><span lang="mi"
         data-review="">take</span></h1>
       <p>Kia ora</p>
       <h2>take</h2>
       <h3>take</h3>

   `langmarks a.html -o a.html -r list` lists lines 2, 4 and 5. Answer line 2 with `Māori!`, and run
   `langmarks a.html -o a.html -a list`. Then answer line 4, the `<h2>`, with `English!` in the same
   list, and run that again. By rule 10, the `<h2>` should be settled, or else the answer reported as
   unused. Instead the `<h3>` becomes sure English and leaves the list, since the article is now a
   line shorter. The exit code is 0, and only the earlier answer is reported.

3. **A comment on a line of its own cuts a sentence in two.**

       <p>Please
       <!-- check -->
       take kai to the marae.</p>

   The labels should be as they are without the comment, or with it at the end of the first line:
   "take" is English, and listed. Rule 5 has it follow the words around it, and NOTES.md only stops
   that at a block or an empty line. Instead "take" is sure Māori, and nothing is listed. In "Those
   are the roads that they take", such a line before "take" turns sure English into a Māori guess.

4. **So does a picture or a recording that has an element inside it.**

       <p>Please <audio><source src="a.mp3"></audio> take kai to the marae.</p>

   It should be labeled as it is with `<audio src="a.mp3"></audio>` or an `<img>`, where "take" is
   listed, since neither element is among NOTES.md's blocks. Instead "take" is sure Māori, and nothing
   is listed. The same goes for `<picture><img src="a.png"></picture>`, and for an icon such as
   `<svg><path/></svg>`.

### For the owner to decide

Each of these exits with 0, and gives no warning of the trouble.

- **`--out` replaces a speaker's answers.** `--review` refuses such a file, but typing `-o list` for
  `-a list` saves the article over it.
- **Other ways to lose text through `--out`:** an edit that's saved while the article is being tagged
  in place, a pipe that's cut short (`head -c 12 a.html | langmarks -o a.html`), and a sample that
  comes by a pipe (`cat s.txt | langmarks -m /dev/stdin a.html -o s.txt`).
- **`-m mi/*.txt` with two files makes the second one the article.** With `cat a.html |` before it and
  `-o a.html` after it, a.html is replaced by the tagged sample.
- **An answer whose name is slightly off is dropped,** if another line has the name right. A space
  before `a.html`, or `A.html` from an editor that capitalizes lines, is enough. So is every answer in
  a list whose lines end in CR alone, if the first is unanswered. Their doubts stay listed.
- **All piped articles are named `-`,** so in a joined list, one's answer for `-:1: [take]` settles
  any other's doubt that looks the same.
- **A sample's page language is ignored.** An `<html lang="en">` page, in which only the Māori is
  tagged, teaches its English as Māori if it's given by `-m`. README.md says that a sample's tags
  count.
- **A possessive in an English sample stops following its stem.** After "The iwi's land" there, a lone
  "iwi's" is sure English, though "iwi" is Māori. NOTES.md has no such exception.
- **Text that isn't prose gets spans:** TEI with no XML declaration, `<dc:language>mi</dc:language>`
  in an XHTML head, and a page's front matter, such as `layout: entry` between two `---` lines.
- **A comment that's never closed hides the rest of an HTML article,** as it does in a browser. Those
  words get no tags, though a tag that's never closed is refused.
