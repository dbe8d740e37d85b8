// The command line. The comments on `Options` are what `--help` prints.
import cli

// Adds language tags to an HTML article that mixes Māori and English.
pub data Options {
  article: cli.FileOrDash?,  // the article, or else standard input
  maori: Samples,            // approved Māori writing to learn from
  english: Samples,          // approved English writing to learn from
  out: cli.File?,            // where to save the tagged article, which may be ARTICLE itself
  review: cli.File?,         // where to list the doubtful runs, or else standard error
  answers: cli.File?,        // a list of doubts in which a speaker has answered some with "!"
  headwords: List<Text>,     // words that are Māori wherever they're set off, as in a heading
}

pub type Samples = List<cli.File> where it.size > 0, "at least one sample is needed"

pub Options is cli.Cli {
  article as "ARTICLE",
  maori as "-m --maori FILE",
  english as "-e --english FILE",
  out as "-o --out FILE",
  review as "-r --review FILE",
  answers as "-a --answers FILE",
  headwords as "-w --headword TEXT"
}

pub fn Options.article_name(self) -> Str { @article?.text() else "-" }

// Returns the names that a list may have for the article.
pub fn Options.names_in_lists(self) -> List<Text> {
  var names: List<Text> = [@article_name()]
  if @out is some(out) { names.push(out.text()) }
  names
}
