import ./answers { Entry }
import ./headwords { Headword }
import ./marking { Marked }
import ./markup
import ./model { Lessons, Model }
import ./prose { Prose }
import ./review

pub const maori_sample: Str = embed "../samples/maori.txt"
pub const english_sample: Str = embed "../samples/english.txt"

pub fn prose_of(source: Str) -> Prose { prose.split(source, markup.read(source)) }

pub fn model_of(maori: Str, english: Str) -> Model {
  var lessons = Lessons()
  lessons.learn(prose_of(maori), :maori)
  lessons.learn(prose_of(english), :english)
  Model(lessons)
}

pub fn demo_model() -> Model { model_of(maori_sample, english_sample) }

pub fn headwords_of(texts: [Str]) -> List<Headword> {
  texts.map(text => Headword.of(text) else panic("{text} has a word"))
}

// Tags an article, and shows each new span in brackets, as in "[mi te reo]".
pub fn bracketed(source: Str, model: Model) -> Text {
  in_brackets(marking.mark(source, model).text)
}

pub fn in_brackets(article: Str) -> Text {
  article
    .replace(`<span lang="mi" data-review="">`, "[mi? ")
    .replace(`<span lang="en" data-review="">`, "[en? ")
    .replace(`<span lang="mi">`, "[mi ")
    .replace(`<span lang="en">`, "[en ")
    .replace("</span>", "]")
}

// Spells out an article in which each span is shown in brackets, as `bracketed` shows it.
pub fn spelled_out(shown: Str) -> Text {
  shown
    .replace("[mi? ", `<span lang="mi" data-review="">`)
    .replace("[en? ", `<span lang="en" data-review="">`)
    .replace("[mi ", `<span lang="mi">`)
    .replace("[en ", `<span lang="en">`)
    .replace("]", "</span>")
}

// Returns an article that's already tagged, given in brackets, and the answers for it. Each line is
// as in a list, but for the article's name.
pub fn with_answers(shown: Str, lines: [Str]) -> (Marked, List<Entry>) {
  text = spelled_out(shown)
  entries = answers.read(lines.map(line => "a:{line}\n").join(""), ["a"])
  (Marked { text, doubts: review.find_doubts(text, prose_of(text)) }, entries)
}
