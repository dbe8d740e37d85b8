# langmarks

Adds language tags to HTML or XHTML that mixes Māori and English, so that reading software knows
which is which. It learns vocabulary and letter patterns from your samples, settles shared spellings
such as "take" by their neighbors, and lists the runs that it's unsure of for a speaker.

## Running it

Build it with `stet build`, which writes tmp/main. Install that as `langmarks`, or try it in place:

    $ echo '<p>They take the boat. He aha te take?</p>' | tmp/main -m samples/maori.txt -e samples/english.txt
    <p><span lang="en">They take the boat</span>. <span lang="mi">He aha te take</span>?</p>

    $ tmp/main -m samples/maori.txt -e samples/english.txt samples/article.html -o tmp/tagged.html
    tmp/tagged.html:5: Māori? [take]
    tmp/tagged.html:7: Māori? He aha te [take] i hoki ai koe? Why …

| Argument | Meaning |
|-|-|
| `ARTICLE` | The article, in UTF-8. Without it, standard input is read. |
| `-m`, `--maori FILE` | A sample of approved Māori. Give one or more. |
| `-e`, `--english FILE` | A sample of approved English. Give one or more. |
| `-o`, `--out FILE` | Where to save the result, which may be the article itself. Without it, it's printed. |
| `-r`, `--review FILE` | Where to list the doubtful runs. Without it, they go to standard error. |
| `-a`, `--answers FILE` | A list of doubts in which a speaker has answered some. |
| `-w`, `--headword TEXT` | A headword, which is Māori wherever it's set off. Give any number. |

It exits with 0 even if there are doubts, with 1 for an article, sample or answers file that it can't
use, with 2 for a wrong command line or a file that it can't read, and with 3 if it can't write. Tags
that cross or are never closed are refused, with their line and column. An empty article is refused
if it would wipe the `--out` file, and an empty standard input is refused with any `--out`.

**Markdown** would get spans in its links and code, so an `ARTICLE` whose name ends in `.md` or
`.markdown`, in any case, is refused. Markdown on standard input, or under another name, isn't
noticed.

**Samples** are plain text or HTML, and more text gives better labels. Language tags in a sample
count, so a reviewed article can be one. Tag borrowed words, such as "iwi" in an English sample, or
they're learned as belonging to both. The files in samples/ are short, and no speaker has approved
them: they're only for trying the command.

**Reviewing.** A doubtful run gets the best guess, as in `<span lang="mi" data-review="">take</span>`.
Answer it in the list, as below. Or by hand, correct `lang` if it's wrong (in XHTML, `xml:lang` too),
and delete `data-review`. Until then, every run of the command lists it again. A wrong label isn't
always doubtful: in "the word take means", with no italics or quotes, nothing says that "take" is
Māori.

**Existing tags** settle all the words inside them, but for two kinds on the page's own `<html>` or
`<body>`. English or Māori there is only the page's default. An empty value, `und`, `mul`, or English
or Māori with an underscore, such as `en_NZ`, leaves the page's language undecided, and it's tagged
as if it had none. A page in a third language, such as `fr` or `fr_FR`, comes back with no new tags.

**A pasted page** is one that starts inside another's `<body>`, before that one's `</body>` or
`</html>`. It ends nothing around it, and the outer languages go on after it. But a language on its
`<html>` or `<body>` settles its words, even if that's English, Māori or an empty value, so they get no
new tags. Delete that attribute to have them tagged.

NOTES.md has the finer rules.

## Naming the headword

A headword that's spelled like English can be tagged English, with no doubt to answer. So name it:

    $ echo '<h1>hope</h1><p>We hope so.</p>' | tmp/main -m samples/maori.txt -e samples/english.txt -w hope
    <h1><span lang="mi">hope</span></h1><p><span lang="en">We hope so</span>.</p>

It's then sure Māori wherever it's set off: where an `<h1>` to `<h6>`, `<dt>`, `<dfn>`, `<b>`,
`<strong>`, `<i>` or `<em>` holds its words, whole and in order, and no other word. Punctuation,
numbers and inner tags don't matter, so `<h2><a href="#">Hope</a> (2)</h2>` counts, but
`<h2>Our hope</h2>` and `<b>hope</b>ful` don't. Anywhere else it's labeled as usual. It sways no other
word, and answers fit the doubts that remain.

**It goes by spelling alone,** so with `-w hope`, the English in `We <em>hope</em> so` becomes Māori
too, and isn't listed. Write `<em lang="en">` there. An existing tag always holds, even a guess or one
from an earlier run, so name the headword when you first tag the article.

`TEXT` is plain text, and may have several words, as in `-w 'mate ate'`. Case doesn't matter, but
"māte" isn't "mate". If it begins with a dash, write `--headword=-tanga`. A `TEXT` with no word is
refused with exit 2, and nothing is written. A headword that never appears is no error.

## From the list to a settled article

Tag the article, and save its list:

    $ tmp/main -m samples/maori.txt -e samples/english.txt samples/article.html -o tmp/tagged.html -r tmp/list.txt
    $ cat tmp/list.txt
    tmp/tagged.html:5: Māori? [take]
    tmp/tagged.html:7: Māori? He aha te [take] i hoki ai koe? Why …

A speaker replaces a guess and its `?` with a language and `!`, and leaves the rest of the line:

    tmp/tagged.html:5: Māori! [take]
    tmp/tagged.html:7: Māori? He aha te [take] i hoki ai koe? Why …

Give that file back. The answered run is settled, and only the remaining doubts are listed:

    $ tmp/main -m samples/maori.txt -e samples/english.txt tmp/tagged.html -o tmp/tagged.html -a tmp/list.txt
    tmp/tagged.html:7: Māori? He aha te [take] i hoki ai koe? Why …
    $ grep h1 tmp/tagged.html
    <h1><span lang="mi">take</span></h1>

A language is `Māori`, `Maori`, `mi`, `English` or `en`, in any case. One answers the whole run, and
several go one to each word, as in `Māori English! Kua [rite. I] hope so`. A line that keeps its `?`
is unanswered. Any other line that isn't blank is refused with exit 1, and nothing is written.

The file may join many articles' lists. A line counts only if it names `ARTICLE` (`-` for standard
input) or the `--out` file, exactly as you give them. Answers work on the untagged original too.

An answer fits the doubt with the same line number and excerpt. Applying answers leaves every word on
its line, so one list can be answered over several rounds. But a list can't show that someone has
edited the article. **After an edit, an answer can settle another doubt that looks the same,** with no
warning, or else go unused. So apply the answers before you edit, or make a new list afterwards.

Lines that share a line number and an excerpt go in order with their doubts, and none fits if their
counts differ, so don't delete the unanswered ones. An answer is also unused if it has the wrong
number of languages, or if its run is doubtful through an editor's own markup, such as
`<i lang="mi" data-review>`, which has to be settled by hand. Each unused answer is reported on
standard error, including one that an earlier run has already applied. The others still apply, and
the exit code stays 0.

To keep a speaker's work safe, the command refuses with exit 2 if `--out` or `--review` is the
answers file, or if the `--review` file has any answer in it. It can't stop the shell from writing
there, as `> list.txt` or `2>> list.txt` would.

## What's proved, and what's tested

The proofs hold for every input, but don't rule out a crash. None says that a label is right, or that
a wrong one is marked doubtful.

They also leave out the two ends of a run, which are only tested. One is reading the HTML: finding
its text and its words, and which element and language each has. The other is saving or printing the
finished text, whole and unaltered.

Proved of tagging, which is all that a run without `--answers` does:
- **Only spans are added.** Taking them out gives back the article, byte for byte. Each goes around a
  run of words, and says only their language and, if they're doubtful, `data-review`. An article
  whose markup can be read is never refused, though a failed check (see below) would crash the run.
- **Spans fit the markup.** A span opens and closes directly inside one element, in text that has no
  language yet, and overlaps no other new span. Every untagged word gets one, and none holds a word
  that already has a language. Keeping blocks, code and tooltips out of a span is only tested.
- **An article with no untagged word comes back as it was.** Every run checks that it leaves no such
  word, so a second run gives the same article and doubts, whatever its samples and headwords.
- **Neighbors settle a shared spelling.** Take an untagged word that was learned in both languages.
  If the words on either side are judged to be in one language, and only spaces part it from them, it
  gets that language too. Alone in its paragraph, it's doubtful. But neighbors never overrule a word
  whose own evidence is stronger than their pull. All this comes before headwords are applied.
  Learning and weighing the evidence, and telling what lies between two words, are only tested.
- **A headword that's set off is sure Māori,** unless it already has a language tag. Every other word
  has the language and the doubt that it has without `--headword`. Which elements set off a headword,
  which words they hold, and how spellings are compared, are only tested.

Proved of every run:
- **Every doubtful word of the output is listed,** in just one run, with its guess, and no other
  word is. A run that succeeds has written both the article and that list. The line numbers, and that
  a new `data-review` span is read back as doubtful, are only tested.
- **Only the article and its list are written,** each where you asked. An `--out` or `--review` file
  is only written once the system has said that it isn't a sample or the answers file. That the list
  doesn't replace the article or the output is only tested.
- **No file is made or changed** if the article's name ends in `.md` or `.markdown`, or if no word is
  found in a `--headword`. Nor is one if `--out` is given and standard input is empty, with no
  `ARTICLE` or with `-`.
- **An empty article never wipes the `--out` file.** However it arrives, nothing is written until the
  system has said that `--out` isn't a file with bytes in it.

Only parts of the rules for answers are proved:
- **A new list never replaces a speaker's answers, and a wrong answers file stops the run.** It's
  proved that both checks come before any writing. That they read their files and notice what they
  should is only tested.
- **An answer changes only its own run.** It's proved that an answer is only matched to a doubt with
  its line number and excerpt, and that the planned edits take out nothing but the tags of guess
  spans. The rest is only tested: that an answer which fits is used, that the right words get the
  speaker's languages, and that no other byte changes.
- **Answers move no word to another line.** It's proved that each planned edit puts in as many line
  breaks as it takes out. That the saved article then has each word on its line is only tested.

Checked on every run, before anything is written: the new tags come in order and split no character,
the output's tags nest, and no untagged word is left. If one of those fails, the command crashes and
writes nothing. With answers, it also checks that the wording is the same, that languages changed
just as it planned, and that a second run would have no answer to use. If not, it applies none of
them, and reports each.

Only tested:
- What each element means: which are left alone, which a span may hold, and which end another.
- On generated HTML and XHTML, judged by the library's tokenizer: tags nest, existing languages
  hold, every other word gets one, and the list has just the guesses, with their lines. These
  articles have page defaults and guesses of their own, and leaving out end tags changes nothing.
  No browser has judged the output.
- On those articles, with generated answers: each answered word gets a sure span, an editor's markup
  is left alone, and every byte before and after an answered run's spans stays as it was.
- On those articles, with headwords: just the letters that are set off become sure Māori.
- A page that's pasted anywhere in the HTML ones is read as if an element of its own held it.
- Anywhere in those articles, a comment on a line of its own cuts no sentence, and a recording or a
  figure with no words parts its neighbors as `<img>` does.
- A page whose language is undecided gets the same spans and doubts as one with no language.
- On generated XHTML with doctypes, comments, CDATA and scripts that hold scraps of markup: just its
  words are tagged. By hand, an XML parser found the same page in the output, but for the spans.
- A reference stays whole and is no word, with names drawn from all that XML allows.
- An address hides its own words, and none of its neighbors.
- The labels and doubts match a search of every possible labeling.
- On twelve lines of prose that aren't in the samples, at most 3% of the words are wrong, and each of
  those is listed. Accuracy on real dictionary articles hasn't been measured.
- A crash or a failing disk leaves the old article or the whole new one.
- The list never replaces the article or the output, whether they come by name, link, redirection or
  pipe. The exception is an article that another command changes on its way through the pipe.
- A 7 MB article, and 100,000 nested tags. By hand, 50 MB took 6 seconds and up to 1.7 GB of memory.
- A 16 MB article with 300,000 answers. By hand, that took 2.5 seconds and 1.1 GB of memory.
- That article with 5,001 headwords, and a headword of 20,000 words inside 100,000 nested tags.
