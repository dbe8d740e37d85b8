# langmarks

langmarks adds language tags to an HTML or XHTML article that mixes Māori and English, so that
reading software knows which is which. It learns words and letter patterns from samples that you
give it, and it decides a spelling that both languages share, such as "take", by the words around
it. It leaves your wording and markup as they are, and it lists the places that it's unsure of for a
speaker.

## Tagging an article

In the project's folder, run `stet build`. That writes the program to tmp/main, which you can
install as `langmarks` or try in place. This tags one paragraph, using a sample of each language:

    $ echo '<p>They take the boat. He aha te take?</p>' | tmp/main -m samples/maori.txt -e samples/english.txt
    <p><span lang="en">They take the boat</span>. <span lang="mi">He aha te take</span>?</p>

To tag a file, name it, and say where to save the result and the list of doubts:

    $ tmp/main -m samples/maori.txt -e samples/english.txt samples/article.html -o tmp/tagged.html -r tmp/list.txt
    $ cat tmp/list.txt
    tmp/tagged.html:5: Māori? [take]
    tmp/tagged.html:7: Māori? He aha te [take] i hoki ai koe? Why …

Each line shows a doubtful run of words in brackets, with its line number and the best guess. In the
article, that guess is marked as `<span lang="mi" data-review="">take</span>`, and it's listed every
time until someone settles it.

The files in samples/ are only for trying the command, since they're short and no speaker has
approved them. For real work, give it writing that your editors have approved. More text gives
better labels.

| Argument | Meaning |
|-|-|
| `ARTICLE` | The article, in UTF-8. Without it, standard input is read. |
| `-m`, `--maori FILE` | A sample of approved Māori. Give one or more. |
| `-e`, `--english FILE` | A sample of approved English. Give one or more. |
| `-o`, `--out FILE` | Where to save the result, which may be the article itself. Without it, it's printed. |
| `-r`, `--review FILE` | Where to list the doubtful runs. Without it, they go to standard error. |
| `-a`, `--answers FILE` | A list of doubts in which a speaker has answered some. |
| `-w`, `--headword TEXT` | A headword, which is Māori wherever it's set off. Give any number. |

The command exits with 0 when it has tagged the article, even if there are doubts. It exits with 1
for an article, sample or answers file that it can't use, with 2 for a wrong command line or a file
that it can't read, and with 3 if it can't write.

## Answering the doubts

A speaker answers a line of the list by replacing the guess and its `?` with a language and `!`, and
leaves the rest of the line as it is. You can do that in an editor, or like this:

    $ sed '1s/Māori?/Māori!/' tmp/list.txt > tmp/answers.txt
    $ cat tmp/answers.txt
    tmp/tagged.html:5: Māori! [take]
    tmp/tagged.html:7: Māori? He aha te [take] i hoki ai koe? Why …

Give that file back. The answered run is settled, and only the remaining doubts are listed:

    $ tmp/main -m samples/maori.txt -e samples/english.txt tmp/tagged.html -o tmp/tagged.html -a tmp/answers.txt
    tmp/tagged.html:7: Māori? He aha te [take] i hoki ai koe? Why …
    $ grep h1 tmp/tagged.html
    <h1><span lang="mi">take</span></h1>

A language is `Māori`, `Maori`, `mi`, `English` or `en`, in any case. One answers the whole run, and
several go one to each word, as in `Māori English! Kua [rite. I] hope so`. A line that keeps its `?`
is unanswered. Any other line that isn't blank is refused with exit 1, and nothing is written.

You can also settle a doubt in the article itself. Correct `lang` if it's wrong (in XHTML,
`xml:lang` too), and delete `data-review`.

## Naming the headword

A headword that's spelled like English can be tagged English, with no doubt to answer. So name it:

    $ echo '<h1>hope</h1><p>We hope so.</p>' | tmp/main -m samples/maori.txt -e samples/english.txt -w hope
    <h1><span lang="mi">hope</span></h1><p><span lang="en">We hope so</span>.</p>

The headword is then sure Māori wherever a heading, a term, bold or italics set it off. Anywhere
else it's labeled as usual. An existing tag always holds, even a guess or one from an earlier run,
so name the headword when you first tag the article.

## Finer points

**Samples** are plain text or HTML. Language tags in a sample count, so a reviewed article can be
one. Tag borrowed words, such as "iwi" in an English sample, or they're learned as belonging to both
languages.

**Existing tags** settle all the words inside them, but for two kinds on the page's own `<html>` or
`<body>`. English or Māori there is only the page's default. An empty value, `und`, `mul`, or
English or Māori with an underscore, such as `en_NZ`, leaves the page's language undecided, and it's
tagged as if it had none. A page in a third language, such as `fr` or `fr_FR`, comes back with no
new tags.

**A pasted page** is one that starts inside another's `<body>`, before that one's `</body>` or
`</html>`. It ends nothing around it, and the outer languages go on after it. But a language on its
`<html>` or `<body>` settles its words, even if that's English, Māori or an empty value, so they get
no new tags. Delete that attribute to have them tagged.

**A headword is set off** where an `<h1>` to `<h6>`, `<dt>`, `<dfn>`, `<b>`, `<strong>`, `<i>` or
`<em>` holds its words, whole and in order, and no other word. Punctuation, numbers and inner tags
don't matter, so `<h2><a href="#">Hope</a> (2)</h2>` counts, but `<h2>Our hope</h2>` and
`<b>hope</b>ful` don't. It sways no other word, and answers fit the doubts that remain.

**A headword's `TEXT`** is plain text, and may have several words, as in `-w 'mate ate'`. Case
doesn't matter, but "māte" isn't "mate". If it begins with a dash, write `--headword=-tanga`. A
`TEXT` with no word is refused with exit 2, and nothing is written. A headword that never appears is
no error.

**An answers file** may join many articles' lists. A line counts only if it names `ARTICLE` (`-` for
standard input) or the `--out` file, exactly as you give them. An answer fits the doubt with the
same line number and excerpt, and it works on the untagged original too. Applying answers leaves
every word on its line, so one list can be answered over several rounds.

Lines that share a line number and an excerpt go in order with their doubts, and none fits if their
counts differ, so don't delete the unanswered ones. An answer is also unused if it has the wrong
number of languages, or if its run is doubtful through an editor's own markup, such as
`<i lang="mi" data-review>`, which has to be settled by hand. Each unused answer is reported on
standard error, including one that an earlier run has already applied. The others still apply, and
the exit code stays 0.

**Some articles are refused,** with exit 1. Tags that cross or are never closed are reported with
their line and column. Markdown would get spans in its links and code, so an `ARTICLE` is refused if
its name ends in `.md` or `.markdown`, in any case. An empty article is refused if it would wipe the
`--out` file, and an empty standard input is refused with any `--out`.

**Some files are protected.** The command refuses with exit 2 if `--out` or `--review` is a sample or
the answers file. It also refuses if the `--review` file is the article or the output, or has any
answer in it.

NOTES.md has the rules that must always hold, and the details that this page leaves out.

## Limits

These can give a wrong tag, with no warning:
- A wrong label isn't always doubtful. In "the word take means", nothing says that "take" is Māori.
- A headword goes by spelling alone, so with `-w hope`, the English in `We <em>hope</em> so` becomes
  Māori. Write `<em lang="en">` there.
- `<b>hope</b><span>noun</span>` is one word.
- Template code, such as `{{ title }}`, can get spans. So can Markdown that comes by standard input,
  or under another name.
- Pages that are joined end to end all get the last one's code, such as `en-US`.
- The words after a pasted page with no end tags can keep its language. Giving it its end tags
  prevents that.

These affect samples:
- A plain-text sample with `<` before a letter, as in `<jo@example.nz>`, is read as HTML and
  refused.
- The language on a sample's own `<html>` or `<body>` is ignored if it's English or Māori.
- Each sample needs its own `-m` or `-e`, so `-m mi/*.txt` makes a second file the article.

These can lose or misplace a speaker's work:
- After you edit an article, an answer can go unused, or settle another doubt that looks the same
  with no warning. So apply the answers before you edit, or make a new list afterwards.
- `--out` can replace a list that has answers, as when `-o` is typed for `-a`. So can the shell, as
  in `> list.txt`, and `2>> list.txt` adds to one.
- `--review` replaces a list whose only answers lack their `!`.
- Only the last `-a` counts.

## What's proved, and what's only tested

Nothing proves that a label is right, or that a wrong one is marked doubtful. Accuracy on real
dictionary articles hasn't been measured, and no browser has judged the output.

### Proved

These hold for every input, though they don't rule out a crash. They begin once the HTML has been
read into words, and end when the finished text is handed over to be saved. The steps that they rely
on are listed under "Only tested".

Tagging, which is all that a run without `--answers` does:
- **Only spans are added.** Taking them out gives back the article, byte for byte. Each goes around
  a run of words, and says only their language and whether they're doubtful.
- **Spans fit the markup.** A span opens and closes directly inside one element, in text that has no
  language yet, and overlaps no other new span. Every untagged word gets one, and none holds a word
  that already has a language.
- **Tagging never refuses markup that it can read,** and an article with no untagged word comes back
  as it was.
- **Neighbors settle a shared spelling,** before headwords are applied. An untagged word that was
  learned in both languages gets the language of the words on either side, if they agree and only
  spaces part it from them. Alone in its paragraph, it's doubtful. Neighbors never overrule a word
  whose own evidence is stronger than their pull.
- **A headword that's found to be set off is sure Māori,** unless it already has a language tag.
  Every other word has the language and the doubt that it has without `--headword`.

Answers:
- **An answer is only matched to a doubt with its line number and excerpt.**
- **The edits that are planned take out only the tags of guess spans,** and each puts in as many
  line breaks as it takes out.

The list and the files:
- **Every word that's read from the output as doubtful is listed,** in just one run, with its guess,
  and no other word is. A run that succeeds has written both the article and that list.
- **Only the article and its list are written,** each where you asked. An `--out` or `--review` file
  is only written once the system has said that it isn't a sample or the answers file.
- **Two checks come before any writing:** that the answers file is well formed, and that the
  `--review` file has no answers.
- **An empty article never wipes the `--out` file.** However it arrives, nothing is written until
  the system has said that `--out` isn't a file with bytes in it.
- **No file is made or changed** if the article's name ends in `.md` or `.markdown`, or if no word
  is found in a `--headword`. Nor is one if `--out` is given and standard input is empty, with no
  `ARTICLE` or with `-`.

### Checked on every run

Before it writes anything, the command checks that the new tags come in order and split no
character, that the output's tags nest, and that no untagged word is left. If a check fails, it
crashes and writes nothing. That last check is why a second run gives the same article and doubts,
whatever its samples and headwords.

With answers, it also checks that the wording is the same, that languages changed just as it
planned, and that a second run would have no answer to use. If not, it applies none of them, and
reports each.

### Only tested

These have been tried on examples, and many on generated articles too, where the library's HTML
tokenizer is the main judge. None is proved.

- **Reading HTML and XHTML.** That covers finding the text and its words, what lies between them,
  and which element and language each has. It includes end tags that are left out, pasted and
  undecided pages, comments, recordings, references and addresses.
- **What each element means,** and so that blocks, code and tooltips stay out of a span.
- **Learning from the samples, and weighing the evidence.** The labels and doubts match a search of
  every possible labeling. On twelve lines of prose that aren't in the samples, at most 3% of the
  words are wrong, and each of those is listed.
- **Finding a headword.** That covers which elements set one off, which words they hold, and how
  spellings are compared.
- **The list's line numbers,** and that a new `data-review` span is read back as doubtful.
- **Applying answers.** An answer that fits is used, and the right words get the speaker's
  languages. An editor's markup is left alone, no other byte changes, and each word is saved on the
  line that it had.
- **The two checks before writing** read their files, and notice what they should.
- **Saving or printing the text, whole and unaltered.** A crash or a failing disk leaves the old
  article or the whole new one.
- **The list never replaces the article or the output,** whether they come by name, link,
  redirection or pipe. The exception is an article that another command changes on its way through
  the pipe.
- **Large inputs.** The tests have a 16 MB article with 300,000 answers or 5,001 headwords, and a
  headword of 20,000 words inside 100,000 nested tags. By hand, those answers took about 3 seconds
  and 1.1 GB of memory, and tagging 50 MB took 6 seconds and up to 1.7 GB.
