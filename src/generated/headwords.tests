// Headwords in generated articles.
import ../helpers { headwords_of, prose_of }
import ../marking
import ../prose
import ../settling
import ./articles { Page, Step, abbreviated, article_of, mark, small_model }
import ./judge { Character, letters_of, set_off_letters, shown, without_spans }
import ./replies { answered }

// Returns the word that each of the article's letters is in.
fn word_of_each_letter(article: prose.Prose) -> List<Int> {
  List
    .filled_by(article.words.size, at => at)
    .flat_map(at => letters_of(article.written(article.words[at])).map(_ => at))
}

// Returns each word that has a letter in `from..to`, as it's written.
fn wording(article: prose.Prose, from: Int, to: Int) -> Text {
  var words = copy word_of_each_letter(article)[from..to]
  words.dedup()
  words.map(at => article.written(article.words[at])).join(" ")
}

fn spellings_of(text: Str) -> List<Text> {
  text.words().map(word => "{prose.spelling(word).trim_chars("'")}")
}

test "a headword that's set off is sure Māori, and every other letter is as without it" (
  page: Page,
  steps: List<Step>,
  left_out: List<Bool>,
) {
  source = article_of(page, steps)
  article = prose_of(source)
  elements = set_off_letters(source).filter(((from, to)) => from < to)
  var texts: List<Text> = ["the", "whaka"]
  for at, (from, to) in elements {
    if left_out.get(at) != true { texts.push(wording(article, from, to)) }
  }

  word_of = word_of_each_letter(article)
  var expected = shown(mark(source).text).filter(each => each.is_letter())
  for (from, to) in elements {
    is_whole = word_of.get(from - 1) != word_of[from] and word_of.get(to) != word_of[to - 1]
    is_named = texts.map(text => spellings_of(text)).has(spellings_of(wording(article, from, to)))
    if not is_whole or not is_named { continue }

    for edit letter in expected[from..to] {
      if letter.is_new {
        letter = Character { ..letter, language: page.maori, is_guess: false }
      }
    }
  }

  named = headwords_of(texts.map(text => text[..]))
  once = marking.mark(source, small_model(), named)
  expect shown(once.text).filter(each => each.is_letter()) == expected
  expect without_spans(once.text, page) == source.replace("</span>", "")
  expect marking.mark(once.text, small_model(), named) == once
  expect marking.mark(abbreviated(source), small_model(), named).text == abbreviated(once.text)

  entries = answered(once, [])
  settled = settling.settle(once, entries).article
  expect settling.settle(marking.mark(settled.text, small_model(), named), entries).article
    == settled
}
