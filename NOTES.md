# Notes

## Open questions about the spec
- **Is `<html lang="en">` authoritative for every word?** Nearly every page has it, and then nothing
  would ever be tagged. So English or Māori on `<html>` or `<body>` is taken as the page's default:
  it stays as written, and the words under it are still labeled. On any other element, even
  `<article>`, a language settles all the words inside. So does a third language on the page.
- **Which markup do the articles use?** The spec doesn't say. We take HTML, whole or as a fragment,
  and XHTML. Other XML, such as TEI, is refused if it has a declaration. Markdown can't be told from
  plain text, so it gets spans even in its code and its links' targets, which breaks them.
- **Should a doubtful run be tagged before a speaker has seen it?** It gets the best guess and a
  `data-review` attribute, so that a guess never passes for an editor's decision.
- **Should `<html lang="">` stop all tagging?** Some templates write it. It counts as a third
  language, as a misspelled `en_NZ` does, so the page comes back unchanged with no warning. The
  alternative is to take an empty language on the page as no language.
- **Should every shared spelling in English prose be listed?** In "The word mate means death", with
  no italics or quotes, "mate" is passed as English with no doubt. Listing all such words would catch
  it, but would also list each "a", "he" and "take".
- **Should an empty input replace the `--out` file?** It does, as with other filters. So leaving out
  ARTICLE in a script, or piping from a command that failed, empties that file.

## Rules that must always hold
1. My wording, macrons and markup come out byte for byte. Tags are only added.
2. Words that already have a language tag keep that language.
3. A new tag never crosses another tag, and never lands inside a tag, a comment or a script.
4. Running the command on its own output adds nothing.
5. A spelling that both languages share, such as "take", follows the words around it.
6. Every doubtful run is listed for a speaker, until someone settles it.
7. A run that fails never leaves my article half written, and no run overwrites a sample.

## Other rules
- Both languages are wrapped, even the page's default. Its spans repeat its code, such as `en-NZ`.
- A span starts and ends at a word, so punctuation and numbers at a run's edge stay outside it.
- A run is split into several spans where one would cross a tag, or would hold a block, an empty
  line, a picture, code, another script, or an element with a language, `title` or `aria-label`.
- Attributes, comments, CDATA, code, scripts, styles, `<title>`, menus, text areas, SVG and MathML
  are left alone, even with a prefix, as in `<m:math>`. So are web and e-mail addresses, and words
  in scripts other than Latin.
- An address is known by `://`, `www.` or `name@host.nz`, so a bare "teara.govt.nz" is three words. It
  ends at a space, a double quote, `<`, `>` or a mark that isn't ASCII, such as a dash. Like a
  number, it may lie inside a span.
- A button, a label, ruby and any element that HTML doesn't define count as blocks. Words don't sway
  each other across a block or an empty line, and sway each other less across punctuation, bold,
  italics and links. A line ends at LF or CR LF.
- A word goes on through inline tags, as in `<b>whaka</b>papa`, but ends at `<del>`, `<q>`, `<sub>`,
  `<sup>` or a hyphen. A possessive such as "iwi's" takes its stem's language. An unknown reference
  such as `&name;` isn't a word.
- Words are compared without case. A macron may be part of its letter, a combining mark or a
  reference, but "māte" is neither "mate" nor "mäte".
- A word is doubtful if the odds for its label are under about twelve to one, if it has a letter that
  no sample has, or if both languages have it and its neighbors don't support the label. An exact
  tie is guessed to be English.
- Nothing is learned from a doubtful run in a sample, or from an untagged word with a macron in an
  English sample.
- An empty `lang=""` counts as a third language. `xml:lang` counts as `lang`, and wins over it.
- HTML may leave out the end tags that its standard lets it, except within SVG or MathML, and have a
  stray `</p>` or `</br>`. No language ends at the page's `</body>` or `</html>`. A page that's
  pasted inside an element is read as any other elements are.
- A table ends an open paragraph, even with no doctype. Where a block is written inside inline tags,
  as in `<p lang="mi"><b><div>`, it keeps the paragraph's language, though a browser would end that.
- A page is XHTML if it has an XML declaration or `<html xmlns>`, and then needs every end tag. Its
  doctype, comments and scripts end where XML ends them, and `<ā>` in it is a tag. It's refused if
  it has anything inside an element that should be empty, such as `<br>` or `<source>`.
- The list of doubts replaces the `--review` file on every run, even when it's empty. That file can't
  be the output, the article or an exact copy of the article. If it's a new file that turns out to
  be the output too, the run fails and leaves the list there.
