// Keeps a run from replacing a file that it mustn't.
//
// A run stops here four times, as it learns more. Those checks come first, and their order decides
// which refusal is reported if there are several. Then each file has a `protect_…` function.
import cli
import io
import ./answers
import ./arguments { Options }
import ./failure { Failure, unusable }

pub fn before_reading(options: Options) {
  protect_answers(options)
  protect_samples(options)
  if options.review is some(list) and options.article?.path() is some(path) {
    protect_article(list, :named(path))
  }
}

pub spec fn has_nothing_to_lose(found: io.Stat?) -> Bool {
  stat = found else return true
  stat.kind != :file or stat.size == 0
}

pub fn before_tagging(options: Options, bytes: [u8]) {
  claim if bytes.size > 0 or options.out is none {
    succeeds
  } else if options.article?.path() is none {
    fails
  } else {
    if any io.stat(_) returned found { has_nothing_to_lose(found) } { succeeds }
  }

  out = options.out else return
  if not bytes.is_empty() { return }

  // A command that fails earlier in a pipe sends nothing, so that's refused whatever `--out` is.
  if options.article?.path() is none { fail nothing_saved("standard input", out) }
  protect_old_output(out, empty_article: options.article_name())
}

pub fn before_saving_list(list: cli.File, options: Options, source: Str) {
  protect_article(list, :read(source))
  protect_new_output(list, options.out)
  protect_old_list(list, options.names_in_lists())
}

// Two names for a new file can't be compared until it exists.
pub fn after_saving_list(list: cli.File, options: Options) { protect_new_output(list, options.out) }

// Neither the output nor the list replaces a sample.
fn protect_samples(options: Options) {
  claim if succeeds {
    every sample in options.maori + options.english {
      if options.out is some(out) { io.is_same_file(out.path(), sample.path()) returned false }
    }
  }

  claim if succeeds {
    every sample in options.maori + options.english {
      if options.review is some(list) { io.is_same_file(list.path(), sample.path()) returned false }
    }
  }

  for sample in options.maori + options.english {
    protect_input(sample, "one of the samples", options)
  }
}

// Neither of them replaces the answers file, and the article isn't printed to it.
fn protect_answers(options: Options) {
  file = options.answers else return
  protect_input(file, "the answers file", options)
  if options.out is none and is_saved_at(file, "/dev/stdout") {
    fail clash(file, "the answers file, and also the output")
  }
}

fn protect_input(input: cli.File, description: Str, options: Options) {
  if options.out is some(out) and is_same(out, input.path()) { fail clash(out, description) }
  if options.review is some(list) and is_same(list, input.path()) { fail clash(list, description) }
}

// An article that comes by standard input has no name, so it's only known once it has been read.
type Article = named(Path) | read(Str)

// The list doesn't replace the article, though the output may.
fn protect_article(list: cli.File, article: Article) {
  is_article = match article {
    :named(path) => is_same(list, path)
    :read(source) =>
      not source.is_empty() and saved_size(list) == source.size and contents(list) == source.bytes
  }

  if is_article { fail clash(list, "the article") }
}

// An empty article doesn't replace an `--out` file that has bytes, which may be their only copy.
fn protect_old_output(out: cli.File, empty_article: Str) {
  if has_bytes(out) { fail nothing_saved(empty_article, out) }
}

// The list and the tagged article don't go to one file.
fn protect_new_output(list: cli.File, out: cli.File?) {
  output: Path = out?.path() else "/dev/stdout"
  if is_saved_at(list, output) { fail clash(list, "also the output") }
}

// A new list doesn't replace one that a speaker has answered.
fn protect_old_list(list: cli.File, names: [Text]) {
  claim after io.read(_) returned bytes { fails == answers.has_any(bytes, names) }

  if has_bytes(list) and answers.has_any(contents(list), names) {
    fail clash(list, "a list with a speaker's answers, which a new list mustn't replace")
  }
}

fn clash(file: cli.File, description: Str) -> Failure {
  Failure { trouble: :bad_files, message: "{file.text()} is {description}" }
}

fn nothing_saved(origin: Str, out: cli.File) -> Failure {
  Failure { trouble: :bad_text, message: "{origin} is empty, so nothing was saved to {out.text()}" }
}

fn is_same(file: cli.File, other: Path) -> Bool {
  io.is_same_file(file.path(), other) catch e { fail unusable(e) }
}

// Unlike `is_same`, this lets two names share a terminal or a pipe.
fn is_saved_at(file: cli.File, other: Path) -> Bool {
  saved_size(file) is not none and is_same(file, other)
}

fn has_bytes(file: cli.File) -> Bool { saved_size(file) is some(size) and size != 0 }

// It's none for a terminal or a pipe, where a write replaces nothing.
fn saved_size(file: cli.File) -> Int? {
  stat = try (io.stat(file.path()) catch e { fail unusable(e) })
  if stat.kind == :file { stat.size } else { none }
}

fn contents(file: cli.File) -> List<u8> {
  io.read(file.path()) catch e { fail unusable(e) }
}
