// The langmarks command: reads the samples and an article, and writes the article with its tags.
import cli
import io
import printf
import system
import ./answers { Entry }
import ./headwords { Headword }
import ./language { Language }
import ./marking
import ./markup { Malformed }
import ./model { Lessons, Model }
import ./position { Position }
import ./prose
import ./review
import ./settling { Settled }

// Files change only through `write`, which saves all of a file or none of it.
claim never uses files except [files.read, io.save_or_print]
claim never uses io.save_or_print except [write]
claim never uses write except [run]

// Adds language tags to an HTML article that mixes Māori and English.
data Options {
  article: cli.FileOrDash?,  // the article, or else standard input
  maori: Samples,            // approved Māori writing to learn from
  english: Samples,          // approved English writing to learn from
  out: cli.File?,            // where to save the tagged article, which may be ARTICLE itself
  review: cli.File?,         // where to list the doubtful runs, or else standard error
  answers: cli.File?,        // a list of doubts in which a speaker has answered some with "!"
  headwords: List<Text>,     // words that are Māori wherever they're set off, as in a heading
}

type Samples = List<cli.File> where it.size > 0, "at least one sample is needed"

Options is cli.Cli {
  article as "ARTICLE",
  maori as "-m --maori FILE",
  english as "-e --english FILE",
  out as "-o --out FILE",
  review as "-r --review FILE",
  answers as "-a --answers FILE",
  headwords as "-w --headword TEXT"
}

table Trouble | exit_code: u8 {
  bad_text    | 1
  bad_option  | 2
  bad_files   | 2
  not_written | 3
}

data Failure { trouble: Trouble, message: Text }

fn unusable(error: io.Error) -> Failure { Failure { trouble: :bad_files, message: "{error}" } }

fn read_headwords(texts: [Text]) -> List<Headword> {
  claim fails == any text in texts { Headword.of(text) is none }
  claim if succeeds {
    result.size == texts.size and every at, text in texts { Headword.of(text) == result[at] }
  }

  texts.map(text => Headword.of(text)
    else fail Failure { trouble: :bad_option, message: "the headword \"{text}\" has no word" })
}

spec fn has_markdown_ending(name: Str) -> Bool {
  name.lower_ascii().ends_with(".md") or name.lower_ascii().ends_with(".markdown")
}

// Markdown can't be told from plain text by its contents.
fn refuse_markdown(name: Str) {
  claim fails == has_markdown_ending(name)

  lowercase = name.lower_ascii()
  if lowercase.ends_with(".md") or lowercase.ends_with(".markdown") {
    message = "{name}: Markdown can't be tagged, since spans would break its links and code"
    fail Failure { trouble: :bad_text, message }
  }
}

fn read_article(path: Path?) -> List<u8> {
  claim before io.reader_or_stdin(from) { from == path }
  claim if succeeds { io.Reader.read_all returned result }

  io.reader_or_stdin(path).read_all() catch e { fail unusable(e) }
}

fn decode(take bytes: List<u8>, name: Str) -> Text {
  claim if succeeds { result.bytes == old bytes }

  // UTF-16 can pass for UTF-8, but for its zero bytes.
  is_text = not bytes.has(0)
  if is_text and bytes.into_text() is some(text) { return text }
  fail Failure { trouble: :bad_text, message: "{name}: this isn't UTF-8 text" }
}

fn locate(malformed: Malformed, name: Str, source: Str) -> Failure {
  position = Position.start().advanced_to(source, malformed.at)
  Failure { trouble: :bad_text, message: "{name}:{position}: {malformed.fault.message()}" }
}

fn learn_from(edit lessons: Lessons, samples: [cli.File], language: Language) {
  for sample in samples {
    bytes = io.reader(sample.path()).read_all() catch e { fail unusable(e) }
    source = decode(bytes, sample.text())
    document = markup.read(source) catch e { fail locate(e, sample.text(), source) }
    lessons.learn(prose.split(source, document), language)
  }
}

fn train(options: Options) -> Model {
  var lessons = Lessons()
  learn_from(edit lessons, options.maori, :maori)
  learn_from(edit lessons, options.english, :english)
  Model(lessons) catch e {
    fail Failure { trouble: :bad_text, message: "the samples have no {e.language.title} words" }
  }
}

fn clash(file: cli.File, description: Str) -> Failure {
  Failure { trouble: :bad_files, message: "{file.text()} is {description}" }
}

fn refuse_overwrites(options: Options) {
  claim if succeeds {
    every sample in options.maori + options.english {
      if options.out is some(out) { io.is_same_file(out.path(), sample.path()) returned false }
    }
  }

  claim if succeeds {
    every sample in options.maori + options.english {
      if options.review is some(list) { io.is_same_file(list.path(), sample.path()) returned false }
    }
  }

  for sample in options.maori + options.english {
    refuse_same(options.out, sample.path(), "one of the samples")
    refuse_same(options.review, sample.path(), "one of the samples")
  }

  if options.article?.path() is some(article) {
    refuse_same(options.review, article, "the article")
  }
}

fn refuse_overwriting_answers(options: Options) {
  file = options.answers else return
  refuse_same(options.out, file.path(), "the answers file")
  refuse_same(options.review, file.path(), "the answers file")
  if options.out is none and saved_size(file) is not none {
    refuse_same(file, "/dev/stdout", "the answers file, and also the output")
  }
}

fn refuse_same(target: cli.File?, other: Path, description: Str) {
  file = target else return
  is_same = io.is_same_file(file.path(), other) catch e { fail unusable(e) }
  if is_same { fail clash(file, description) }
}

// It's none for a terminal or a pipe, where a write replaces nothing.
fn saved_size(file: cli.File) -> Int? {
  stat = try (io.stat(file.path()) catch e { fail unusable(e) })
  if stat.kind == :file { stat.size } else { none }
}

// An article that comes by standard input has no name, so it's known by its contents.
fn refuse_if_article(list: cli.File, source: Str) {
  if source.is_empty() or saved_size(list) != source.size { return }

  contents = io.read(list.path()) catch e { fail unusable(e) }
  if contents == source.bytes { fail clash(list, "the article") }
}

fn refuse_if_output(list: cli.File, out: cli.File?) {
  output: Path = out?.path() else "/dev/stdout"
  if saved_size(list) is not none { refuse_same(list, output, "also the output") }
}

fn refuse_if_answered(list: cli.File, names: [Text]) {
  claim after io.read(_) returned contents { fails == answers.has_any(contents, names) }

  if saved_size(list) is none | some(0) { return }

  contents = io.read(list.path()) catch e { fail unusable(e) }
  if answers.has_any(contents, names) {
    fail clash(list, "a list with a speaker's answers, which a new list mustn't replace")
  }
}

// Returns the names that a list may have for the article.
fn article_names(options: Options) -> List<Text> {
  var names: List<Text> = [options.article?.text() else "-"]
  if options.out is some(out) { names.push(out.text()) }
  names
}

// Returns the lines of the answers file that name the article.
fn read_answers(options: Options) -> List<Entry> {
  file = options.answers else return []
  contents = io.reader(file.path()).read_all() catch e {
    fail Failure { trouble: :bad_files, message: "the answers can't be read: {e}" }
  }

  answers.read(contents, article_names(options)) catch e {
    fail Failure { trouble: :bad_text, message: "{file.text()}:{e.number}: {e.mistake.message}" }
  }
}

fn report_unused(file: cli.File, name: Str, entries: [Entry], settled: Settled) {
  lines: List<Text> = if entries.is_empty() and not settled.article.doubts.is_empty() {
    ["{file.text()}: no line names {name}, so none of its doubts was answered"]
  } else {
    settled.unused.map(
      each => "{file.text()}:{each.number}: unused answer: {each.reason.message()}"
    )
  }

  report = lines.map(line => printf.replace_control_chars(line) + "\n").join("")
  if not report.is_empty() and Stderr.write(report) is not :done {
    fail Failure { trouble: :not_written, message: "the unused answers couldn't be shown" }
  }
}

spec fn has_nothing_to_lose(found: io.Stat?) -> Bool {
  stat = found else return true
  stat.kind != :file or stat.size == 0
}

// A command that fails earlier in a pipe sends nothing, and `--out` may be an article's only copy.
fn refuse_empty_input(options: Options, bytes: [u8]) {
  claim if bytes.size > 0 or options.out is none {
    succeeds
  } else if options.article?.path() is none {
    fails
  } else {
    if any io.stat(_) returned found { has_nothing_to_lose(found) } { succeeds }
  }

  out = options.out else return
  if not bytes.is_empty() { return }

  var origin = "standard input"
  if options.article is some(article) and article.path() is not none {
    if saved_size(out) is none | some(0) { return }
    origin = "{article.text()}"
  }

  message = "{origin} is empty, so nothing was saved to {out.text()}"
  fail Failure { trouble: :bad_text, message }
}

fn write(path: Path?, text: Str) {
  claim before io.save_or_print(target, _) { target == path }
  claim if succeeds { io.save_or_print(path, _) returned _ }

  io.save_or_print(path, add => add(text)) catch e {
    fail Failure { trouble: :not_written, message: "{e}" }
  }
}

fn run(options: Options) {
  // No file is written until it's known not to be one of the samples.
  claim before write(path, _) {
    if path is some(target) {
      every sample in options.maori + options.english {
        io.is_same_file(target, sample.path()) returned false
      }
    }
  }

  // Nor is one written until it's known not to be the answers file.
  claim before write(path, _) {
    if path is some(target) and options.answers is some(file) {
      io.is_same_file(target, file.path()) returned false
    }
  }

  // Nothing is written until the list's file has been searched for answers.
  claim before write(_, _) {
    if options.review is some(list) { refuse_if_answered(list, _) returned _ }
  }

  // Nothing is written until all of the answers have been read.
  claim before write(_, _) { read_answers(options) returned _ }

  // Nothing is written or printed for an article that has a Markdown name.
  claim if options.article is some(article) and has_markdown_ending(article.text()) {
    fails and write never called and Stderr.write never called
  }

  // With `--out`, nothing is written until standard input has given at least a byte.
  claim before write(_, _) {
    if options.out is not none and options.article?.path() is none {
      any read_article(_) returned bytes { bytes.size > 0 }
    }
  }

  // However an empty article arrives, nothing is written until the system has said that `--out`
  // isn't a file with bytes in it.
  claim before write(_, _) {
    if options.out is some(out) {
      (any read_article(_) returned bytes { bytes.size > 0 })
        or any io.stat(path) returned found { path == out.path() and has_nothing_to_lose(found) }
    }
  }

  // What's tagged is the article just as it was read.
  claim before marking.mark(source, _, _) {
    any read_article(path) returned bytes {
      path == options.article?.path() and bytes == source.bytes
    }
  }

  // Its headwords are just those that were given, and nothing is written if one has no word.
  claim before marking.mark(_, _, named) { read_headwords(options.headwords) returned named }
  claim before write(_, _) { read_headwords(options.headwords) returned _ }

  // What's settled is the tagged article, and without `--answers` it stays just as it is.
  claim before settling.settle(tagged, _) { marking.mark(_, _, _) returned tagged }
  claim after settling.settle(tagged, _) returned settled {
    options.answers is not none or settled.article == tagged
  }

  // All that's written is the whole tagged article and its list, each where it was asked for.
  claim before write(path, text) {
    any settling.settle(_, _) returned settled {
      (path == options.out?.path() and text == settled.article.text)
        or (options.review is some(list)
          and path == list.path()
          and review.listing(_, settled.article.doubts) returned text)
    }
  }

  // A run that succeeds has written the article, and has saved or shown its list.
  claim if succeeds {
    any settling.settle(_, _) returned settled {
      write(options.out?.path(), settled.article.text) returned _
        and any review.listing(_, doubts) returned listing {
          doubts == settled.article.doubts and match options.review {
            some(list) => write(list.path(), listing) returned _
            none => doubts.is_empty() or Stderr.write(listing) returned :done
          }
        }
    }
  }

  name = options.article?.text() else "-"
  named = read_headwords(options.headwords)
  refuse_markdown(name)
  refuse_overwriting_answers(options)
  refuse_overwrites(options)
  entries = read_answers(options)
  model = train(options)
  bytes = read_article(options.article?.path())
  refuse_empty_input(options, bytes)
  source = decode(bytes, name)
  marked = marking.mark(source, model, named) catch e { fail locate(e, name, source) }
  settled = settling.settle(marked, entries)
  listing = review.listing(options.out?.text() else name, settled.article.doubts)

  // The list is saved first, so that the article is unchanged if that fails.
  if options.review is some(list) {
    refuse_if_article(list, source)
    refuse_if_output(list, options.out)
    refuse_if_answered(list, article_names(options))
    write(list.path(), listing)

    // Two names for a new file can't be compared until it exists.
    refuse_if_output(list, options.out)
  }

  write(options.out?.path(), settled.article.text)
  if options.answers is some(file) { report_unused(file, name, entries, settled) }
  if options.review is none and not listing.is_empty() and Stderr.write(listing) is not :done {
    fail Failure { trouble: :not_written, message: "the list of doubts couldn't be shown" }
  }
}

fn main() -> u8 {
  options = cli.read<Options>("langmarks") catch e { return cli.report(e) }
  run(options) catch e {
    return io.report(e.trouble.exit_code, "langmarks: {system.unquoted_line(e.message)}")
  }

  0
}
