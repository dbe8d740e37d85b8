// The langmarks command: reads the samples and an article, and writes the article with its tags.
import cli
import io
import system
import ./language { Language }
import ./marking
import ./markup { Malformed }
import ./model { Lessons, Model }
import ./position { Position }
import ./prose
import ./review

// Files change only through `write`, which saves all of a file or none of it.
claim never uses files except [files.read, io.save_or_print]
claim never uses io.save_or_print except [write]
claim never uses write except [run]

// Adds language tags to an HTML article that mixes Māori and English.
data Options {
  article: cli.FileOrDash?,  // the article, or else standard input
  maori: Samples,            // approved Māori writing to learn from
  english: Samples,          // approved English writing to learn from
  out: cli.File?,            // where to save the tagged article, which may be ARTICLE itself
  review: cli.File?,         // where to list the doubtful runs, or else standard error
}

type Samples = List<cli.File> where it.size > 0, "at least one sample is needed"

Options is cli.Cli {
  article as "ARTICLE",
  maori as "-m --maori FILE",
  english as "-e --english FILE",
  out as "-o --out FILE",
  review as "-r --review FILE"
}

table Trouble | exit_code: u8 {
  bad_text    | 1
  bad_files   | 2
  not_written | 3
}

data Failure { trouble: Trouble, message: Text }

fn unusable(error: io.Error) -> Failure { Failure { trouble: :bad_files, message: "{error}" } }

fn read_article(options: Options) -> List<u8> {
  path = options.article?.path()

  // An article that comes by `< FILE` has no name, so `refuse_overwrites` can't protect it.
  if path is none and options.review is some(list) and io.open_stdin() is some(input) {
    if io.stat(list.path()) is some(stat) and stat.is_same_file(input.stat()) {
      fail Failure { trouble: :bad_files, message: "{list.text()} is the article" }
    }

    return input.read_all()
  }

  io.reader_or_stdin(path).read_all()
}

fn decode(take bytes: List<u8>, name: Str) -> Text {
  // UTF-16 can pass for UTF-8, but for its zero bytes.
  is_text = not bytes.has(0)
  if is_text and bytes.into_text() is some(text) { return text }
  fail Failure { trouble: :bad_text, message: "{name}: this isn't UTF-8 text" }
}

fn locate(malformed: Malformed, name: Str, source: Str) -> Failure {
  position = Position.start().advanced_to(source, malformed.at)
  Failure { trouble: :bad_text, message: "{name}:{position}: {malformed.fault.message()}" }
}

fn learn_from(edit lessons: Lessons, samples: [cli.File], language: Language) {
  for sample in samples {
    bytes = io.reader(sample.path()).read_all() catch e { fail unusable(e) }
    source = decode(bytes, sample.text())
    document = markup.read(source) catch e { fail locate(e, sample.text(), source) }
    lessons.learn(prose.split(source, document), language)
  }
}

fn train(options: Options) -> Model {
  var lessons = Lessons()
  learn_from(edit lessons, options.maori, :maori)
  learn_from(edit lessons, options.english, :english)
  Model(lessons) catch e {
    fail Failure { trouble: :bad_text, message: "the samples have no {e.language.title} words" }
  }
}

fn refuse_overwrites(options: Options) {
  for sample in options.maori + options.english {
    refuse_same(options.out, sample, "one of the samples")
    refuse_same(options.review, sample, "one of the samples")
  }

  if options.article?.file() is some(article) {
    refuse_same(options.review, article, "the article")
  }

  if options.out is some(out) { refuse_same(options.review, out, "also the output") }
}

fn refuse_same(target: cli.File?, other: cli.File, description: Str) {
  file = target else return

  // `is_within` also compares names that don't exist yet.
  is_same = (io.is_same_file(file.path(), other.path())
      or io.is_within(file.path(), other.path())) catch e {
    fail unusable(e)
  }

  if is_same {
    fail Failure { trouble: :bad_files, message: "{file.text()} is {description}" }
  }
}

fn write(path: Path?, text: Str) {
  io.save_or_print(path, add => add(text)) catch e {
    fail Failure { trouble: :not_written, message: "{e}" }
  }
}

fn run(options: Options) {
  // No file is written until it's known not to be one of the samples.
  claim before write(path, _) {
    if path is some(target) {
      every sample in options.maori + options.english {
        io.is_same_file(target, sample.path()) returned false
      }
    }
  }

  // All that's written is the whole tagged article and its list, each where it was asked for.
  claim before write(path, text) {
    any marking.mark(_, _) returned marked {
      (path == options.out?.path() and text == marked.text)
        or (options.review is some(list)
          and path == list.path()
          and review.listing(_, marked.doubts) returned text)
    }
  }

  // A run that succeeds has written the article, and has saved or shown its list.
  claim if succeeds {
    any marking.mark(_, _) returned marked {
      write(options.out?.path(), marked.text) returned _
        and any review.listing(_, doubts) returned listing {
          doubts == marked.doubts and match options.review {
            some(list) => write(list.path(), listing) returned _
            none => doubts.is_empty() or io.print_error(listing.trim_end()) called
          }
        }
    }
  }

  refuse_overwrites(options)
  model = train(options)
  name = options.article?.text() else "-"
  bytes = read_article(options) catch io.Error(e) { fail unusable(e) }
  source = decode(bytes, name)
  marked = marking.mark(source, model) catch e { fail locate(e, name, source) }
  listing = review.listing(options.out?.text() else name, marked.doubts)

  // The article is saved last, so that it's unchanged if anything else fails.
  if options.review is some(file) { write(file.path(), listing) }
  write(options.out?.path(), marked.text)
  if options.review is none and not listing.is_empty() { io.print_error(listing.trim_end()) }
}

fn main() -> u8 {
  options = cli.read<Options>("langmarks") catch e { return cli.report(e) }
  run(options) catch e {
    return io.report(e.trouble.exit_code, "langmarks: {system.unquoted_line(e.message)}")
  }

  0
}
