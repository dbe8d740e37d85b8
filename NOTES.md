# Notes

## Rules that must always hold
1. My wording, macrons and markup come out byte for byte, and no word moves to another line. Tags are
   only added, except that an answer rewrites the spans of the run that it was given for. Every other
   byte is as it would be without answers.
2. Words that already have a language tag keep that language, unless it's a guess that's answered.
   Not even a pasted page undoes an editor's tag.
3. A new tag never crosses another tag, and never lands inside a tag, a reference, a comment or a
   script.
4. Running the command on its own output changes nothing, with the same answers or with none.
5. A spelling that both languages share, such as "take", follows the words around it, unless it's
   a headword that's set off.
6. A headword that's set off, and has no language tag yet, is Māori and isn't doubtful. Every other
   word has the language and the doubt that it would have without `--headword`.
7. Every doubtful run is listed for a speaker, until someone settles it.
8. A page whose language is undecided gets the same spans and doubts as that page with no language
   on its `<html>` or `<body>`.
9. A run that fails never leaves my article half written. No run overwrites a sample or changes the
   answers file, and a new list never replaces a speaker's answers.
10. An empty article never wipes an `--out` file, however it arrives. A run that's refused for that,
    for an empty standard input or for Markdown changes no file.

## Other rules

### Reading an article
- Articles are HTML, whole or as a fragment, or XHTML. Other XML, such as TEI, is refused if it has
  a declaration.
- A page is XHTML if it has an XML declaration or `<html xmlns>`, and then needs every end tag. Its
  doctype, comments and scripts end where XML ends them, and `<ā>` in it is a tag. It's refused if
  it has anything inside an element that should be empty, such as `<br>` or `<source>`.
- HTML may leave out the end tags that its standard lets it, except within SVG or MathML, and have a
  stray `</p>` or `</br>`. No language ends at the page's `</body>` or `</html>`.
- A table ends an open paragraph, even with no doctype. Where a block is written inside inline tags,
  as in `<p lang="mi"><b><div>`, it keeps the paragraph's language, though a browser would end that.
- `xml:lang` counts as `lang`, and wins over it. A value on `<body>` wins over one on `<html>`, but
  words outside the `<body>` keep a third language that `<html>` gives them.
- A value that leaves a page undecided may be in any case, and have spaces around it. The code before
  its underscore may be `en`, `eng`, `mi`, `mri` or `mao`. Away from the page's own `<html>` or
  `<body>`, such a value counts as a third language. Samples are read in the same way.
- A page is also pasted if it starts inside any other element, or in a body that words or markup have
  begun with no `<body>` tag. One that comes after the last page's `</body>` or `</html>` is joined:
  it ends that page, and takes its place.
- A stray `</p>`, `</li>` or the like in a pasted page ends nothing around it. But if no `</body>` or
  `</html>` is still to come, apart from those that end the article, such an end tag closes the outer
  element, and the pasted page with it.

### Words
- Attributes, comments, CDATA, code, scripts, styles, `<title>`, menus, text areas, SVG and MathML
  are left alone, even with a prefix, as in `<m:math>`. So are web and e-mail addresses, and words
  in scripts other than Latin.
- An address is known by `://`, `www.` or `name@host.nz`, so a bare "teara.govt.nz" is three words. It
  ends at a space, a double quote, `<`, `>` or a mark that isn't ASCII, such as a dash. Like a
  number, it may lie inside a span.
- A word goes on through inline tags, as in `<b>whaka</b>papa`, but ends at `<del>`, `<q>`, `<sub>`,
  `<sup>` or a hyphen. A possessive such as "iwi's" takes its stem's language. An unknown reference
  isn't a word, if its name is one that XML allows, as in `&Māori;` or `&a:b;`, or has only ASCII
  letters, digits, `_`, `-` and `.`. That holds in HTML too.
- Words are compared without case. A macron may be part of its letter, a combining mark or a
  reference, but "māte" is neither "mate" nor "mäte".

### Labels and spans
- Nothing is learned from a doubtful run in a sample, or from an untagged word with a macron in an
  English sample.
- A button, a label, ruby and any element that HTML doesn't define count as blocks. Words don't sway
  each other across a block or an empty line, and sway each other less across punctuation, bold,
  italics and links. A line ends at LF or CR LF, and isn't empty if it holds a tag, a comment, CDATA
  or a processing instruction.
- An `<audio>`, `<video>`, `<picture>`, SVG or MathML with no words parts its neighbors just as `<img>`
  does, whatever it holds, and even with a prefix. A recording's fallback words are tagged. If it has
  any, even ones that already have a language, `<video>`, `<picture>`, `<source>` and `<track>` count
  as blocks.
- A word is doubtful if the odds for its label are under about twelve to one, if it has a letter that
  no sample has, or if both languages have it and its neighbors don't support the label. Otherwise it
  isn't listed, even if its spelling is shared. An exact tie is guessed to be English.
- Both languages are wrapped, even the page's default. Its spans repeat its code, such as `en-NZ`. On
  an undecided page, they say plain `en` or `mi`.
- A span starts and ends at a word, so punctuation and numbers at a run's edge stay outside it.
- A run is split into several spans where one would cross a tag, or would hold a block, an empty
  line, a picture, code, another script, or an element with a language, `title` or `aria-label`.

### Headwords
- A word is whole in an element that has all of its letters. So `<b>hope</b>2` and `<b>‘hope’2</b>`
  set off "hope", and `<b>hope</b>'s` doesn't. Nor is "hope's" the headword "hope".
- What isn't a word elsewhere, such as code, an address or another script, isn't one beside a
  headword or in `--headword`. There, `<` and `&` are only punctuation.
- If a headword has several words and some have a language tag, the others are still Māori.

### Answers
- In an answers file, a line that keeps its `?` is unanswered, whatever stands before the `?`. Every
  line needs an excerpt with brackets, and a wrong line is refused even if it names another article.
  A byte order mark may begin any line, as in lists that were joined.
- A name with control characters also counts in the form that the list gives it.
- Languages go to words as the command counts them: "take-away" is two, and a number is none.
- An answered span whose words all get one language keeps its place, even around punctuation.
- A rewritten tag keeps its line breaks, just before its `>`. A span that's split stays as a plain
  `<span>` around the new ones if either of its tags has one. Every split span stays so if taking one
  out would join the text around it, or end a paragraph.
- If answers would join words, as in `<i lang="mi">iwi</i>s`, so that a second run would change the
  article, none is applied, and each is reported as unused.

### Files
- An `ARTICLE` with a Markdown name is refused before any file is looked at.
- An article is empty only if it has no bytes at all.
- The list of doubts replaces the `--review` file, even when the list or the article is empty. That
  file can't be an exact copy of the article. If it's a new file that turns out to be the output too,
  the run fails and leaves the list there.
- A `--review` file counts as answered even if the language before a `!` is misspelled, or the file
  isn't UTF-8. One that can't be read is refused. So is printing the article to the answers file.
