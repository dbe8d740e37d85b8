# Notes

## Open questions about the spec
- **Is `<html lang="en">` authoritative for every word?** Nearly every page has it, and then nothing
  would ever be tagged. So English or Māori on `<html>` or `<body>` is taken as the page's default:
  it stays as written, and the words under it are still labeled. On any other element, even
  `<article>`, a language settles all the words inside. So does a third language on the page.
- **Which markup do the articles use?** The spec doesn't say. We take HTML, whole or as a fragment,
  and XHTML. Markdown and other kinds of XML, such as TEI, aren't understood.
- **Should a doubtful run be tagged before a speaker has seen it?** It gets the best guess and a
  `data-review` attribute, so that a guess never passes for an editor's decision.

## Rules that must always hold
1. My wording, macrons and markup come out byte for byte. Tags are only added.
2. Words that already have a language tag keep that language.
3. A new tag never crosses another tag, and never lands inside a tag, a comment or a script.
4. Running the command on its own output adds nothing.
5. A spelling that both languages share, such as "take", follows the words around it.
6. Every doubtful run is listed for a speaker, until someone settles it.
7. A run that fails leaves my article as it was, and no run overwrites a sample.
