// The langmarks command: reads the samples and an article, and writes the article with its tags.
part proofs/main

import cli
import io
import printf
import system
import ./answers { Entry }
import ./arguments { Options }
import ./failure { Failure, unusable }
import ./headwords { Headword }
import ./language { Language }
import ./marking
import ./markup { Malformed }
import ./model { Lessons, Model }
import ./position { Position }
import ./prose
import ./protection { has_nothing_to_lose }
import ./review
import ./settling { Settled }

// Files change only through `write`, which saves all of a file or none of it.
claim never uses files except [files.read, io.save_or_print]
claim never uses io.save_or_print except [write]
claim never uses write except [run]

fn read_headwords(texts: [Text]) -> List<Headword> {
  claim fails == any text in texts { Headword.of(text) is none }
  claim if succeeds {
    result.size == texts.size and every at, text in texts { Headword.of(text) == result[at] }
  }

  texts.map(text => Headword.of(text)
    else fail Failure { trouble: :bad_option, message: "the headword \"{text}\" has no word" })
}

spec fn has_markdown_ending(name: Str) -> Bool {
  name.lower_ascii().ends_with(".md") or name.lower_ascii().ends_with(".markdown")
}

// Markdown can't be told from plain text by its contents.
fn refuse_markdown(name: Str) {
  claim fails == has_markdown_ending(name)

  lowercase = name.lower_ascii()
  if lowercase.ends_with(".md") or lowercase.ends_with(".markdown") {
    message = "{name}: Markdown can't be tagged, since spans would break its links and code"
    fail Failure { trouble: :bad_text, message }
  }
}

fn read_article(path: Path?) -> List<u8> {
  claim before io.reader_or_stdin(from) { from == path }
  claim if succeeds { io.Reader.read_all returned result }

  io.reader_or_stdin(path).read_all() catch e { fail unusable(e) }
}

fn decode(take bytes: List<u8>, name: Str) -> Text {
  claim if succeeds { result.bytes == old bytes }

  // UTF-16 can pass for UTF-8, but for its zero bytes.
  is_text = not bytes.has(0)
  if is_text and bytes.into_text() is some(text) { return text }
  fail Failure { trouble: :bad_text, message: "{name}: this isn't UTF-8 text" }
}

fn locate(malformed: Malformed, name: Str, source: Str) -> Failure {
  position = Position.start().advanced_to(source, malformed.at)
  Failure { trouble: :bad_text, message: "{name}:{position}: {malformed.fault.message()}" }
}

fn learn_from(edit lessons: Lessons, samples: [cli.File], language: Language) {
  for sample in samples {
    bytes = io.reader(sample.path()).read_all() catch e { fail unusable(e) }
    source = decode(bytes, sample.text())
    document = markup.read(source) catch e { fail locate(e, sample.text(), source) }
    lessons.learn(prose.split(source, document), language)
  }
}

fn train(options: Options) -> Model {
  var lessons = Lessons()
  learn_from(edit lessons, options.maori, :maori)
  learn_from(edit lessons, options.english, :english)
  Model(lessons) catch e {
    fail Failure { trouble: :bad_text, message: "the samples have no {e.language.title} words" }
  }
}

// Returns the lines of the answers file that name the article.
fn read_answers(options: Options) -> List<Entry> {
  file = options.answers else return []
  contents = io.reader(file.path()).read_all() catch e {
    fail Failure { trouble: :bad_files, message: "the answers can't be read: {e}" }
  }

  answers.read(contents, options.names_in_lists()) catch e {
    fail Failure { trouble: :bad_text, message: "{file.text()}:{e.number}: {e.mistake.message}" }
  }
}

fn report_unused(file: cli.File, name: Str, entries: [Entry], settled: Settled) {
  lines: List<Text> = if entries.is_empty() and not settled.article.doubts.is_empty() {
    ["{file.text()}: no line names {name}, so none of its doubts was answered"]
  } else {
    settled.unused.map(
      each => "{file.text()}:{each.number}: unused answer: {each.reason.message()}"
    )
  }

  report = lines.map(line => printf.replace_control_chars(line) + "\n").join("")
  if not report.is_empty() and Stderr.write(report) is not :done {
    fail Failure { trouble: :not_written, message: "the unused answers couldn't be shown" }
  }
}

fn write(path: Path?, text: Str) {
  claim before io.save_or_print(target, _) { target == path }
  claim if succeeds { io.save_or_print(path, _) returned _ }

  io.save_or_print(path, add => add(text)) catch e {
    fail Failure { trouble: :not_written, message: "{e}" }
  }
}

fn run(options: Options) {
  // No file is written until it's known not to be a sample or the answers file.
  claim before write(path, _) { is_no_sample(path, options) }
  claim before write(path, _) { is_not_the_answers(path, options) }

  // Nothing is written until the list's file has been searched for answers.
  claim before write(_, _) {
    if options.review is some(list) { protection.protect_old_list(list, _) returned _ }
  }

  // Nothing is written until all of the answers have been read.
  claim before write(_, _) { read_answers(options) returned _ }

  // Nothing is written or printed for an article that has a Markdown name.
  claim if options.article is some(article) and has_markdown_ending(article.text()) {
    fails and write never called and Stderr.write never called
  }

  // With `--out`, nothing is written until standard input has given at least a byte. Nor is it for
  // any empty article, until the system has said that `--out` isn't a file with bytes in it.
  claim before write(_, _) {
    if options.out is not none and options.article?.path() is none { has_read_bytes() }
  }

  claim before write(_, _) {
    if options.out is some(out) { has_read_bytes() or is_expendable(out) }
  }

  // What's tagged is the article just as it was read.
  claim before marking.mark(source, _, _) { is_as_read(source, options) }

  // Its headwords are just those that were given, and nothing is written if one has no word.
  claim before marking.mark(_, _, named) { read_headwords(options.headwords) returned named }
  claim before write(_, _) { read_headwords(options.headwords) returned _ }

  // What's settled is the tagged article, and without `--answers` it stays just as it is.
  claim before settling.settle(tagged, _) { marking.mark(_, _, _) returned tagged }
  claim after settling.settle(tagged, _) returned settled {
    options.answers is not none or settled.article == tagged
  }

  // All that's written is the whole tagged article and its list, each where it was asked for. A run
  // that succeeds has written the article, and has saved or shown its list.
  claim before write(path, text) { is_asked_for(path, text, options) }
  claim if succeeds { has_delivered(options) }

  name = options.article_name()
  named = read_headwords(options.headwords)
  refuse_markdown(name)
  protection.before_reading(options)

  entries = read_answers(options)
  model = train(options)
  bytes = read_article(options.article?.path())
  protection.before_tagging(options, bytes)

  source = decode(bytes, name)
  marked = marking.mark(source, model, named) catch e { fail locate(e, name, source) }
  settled = settling.settle(marked, entries)
  listing = review.listing(options.out?.text() else name, settled.article.doubts)

  // The list is saved first, so that the article is unchanged if that fails.
  if options.review is some(list) {
    protection.before_saving_list(list, options, source)
    write(list.path(), listing)
    protection.after_saving_list(list, options)
  }

  write(options.out?.path(), settled.article.text)
  if options.answers is some(file) { report_unused(file, name, entries, settled) }
  if options.review is none and not listing.is_empty() and Stderr.write(listing) is not :done {
    fail Failure { trouble: :not_written, message: "the list of doubts couldn't be shown" }
  }
}

fn main() -> u8 {
  options = cli.read<Options>("langmarks") catch e { return cli.report(e) }
  run(options) catch e {
    return io.report(e.trouble.exit_code, "langmarks: {system.unquoted_line(e.message)}")
  }

  0
}
