// Reads an article with the library's tokenizer, so that a mistake in our own reader can't hide
// itself.
import html
import ./articles { Page }

// What's shown of one character: its language, and the existing elements around it.
pub data Character { char: Char, language: Text?, is_new: Bool, is_guess: Bool, inside: List<Text> }

fn is_new(tag: html.Tag) -> Bool { tag.name == "span" and tag.get("old") is none }

fn language_of(tag: html.Tag) -> Str? { tag.get("xml:lang") else tag.get("lang") }

// English or Māori on the page is only a default, and an undecided value there says nothing.
fn settles_language(tag: html.Tag) -> Bool {
  language_of(tag) is some(code)
    and not (tag.name is "html" | "body" and code is "en-NZ" | "mi-NZ" | "" | "mi_NZ")
}

fn may_be_in_new_span(tag: html.Tag) -> Bool {
  tag.name is "b" | "i" | "span" | "br"
    and not tag.attributes.any(((name, _)) => name is "lang" | "xml:lang" | "title" | "aria-label")
}

// Fails the test if an end tag doesn't close the innermost element, or if a new span holds a tag
// that it shouldn't.
pub fn shown(source: Str) -> List<Character> {
  var characters = List<Character>(), open = List<html.Tag>()
  for token in html.tokens(source) {
    match token {
      :start(tag) => {
        if open.any(is_new) { expect may_be_in_new_span(tag) }
        if not html.is_void(tag.name) { open.push(tag) }
      }
      :end(name) => expect open.pop()?.name == name
      :comment(text) => expect not text.contains("span")
      :text(text) => for char in text.chars {
        nearest = open.last_where(settles_language)
        characters.push(Character {
          char,
          language: if nearest is some(tag) { language_of(tag) } else { none },
          is_new: nearest is some(tag) and is_new(tag),
          is_guess: nearest?.get("data-review") is not none,
          inside: open.filter(tag => not is_new(tag)).map(tag => tag.name),
        })
      }
    }
  }

  expect open.is_empty()
  characters
}

pub fn Character.is_prose(self) -> Bool {
  @char != 'λ'
    and not @inside.any(name => name is "code" | "script" | "style" | "textarea" | "math")
}

fn is_letter(char: Char) -> Bool { char is 'a'..='z' | 'ā' | 'ç' }

pub fn Character.is_letter(self) -> Bool { @is_prose() and is_letter(@char) }

pub fn letters_of(text: Str) -> List<Char> { text.char_list().filter(is_letter) }

// Takes out each start tag that's written as the command writes it, and every `</span>`.
pub fn without_spans(article: Str, page: Page) -> Text {
  var text = "{article}"
  for code in [page.english, page.maori] {
    start = "<span lang=\"{code}\"" + if page.is_xhtml { " xml:lang=\"{code}\"" } else { "" }
    text = text.replace(start + ">", "").replace(start + ` data-review="">`, "")
  }

  text.replace("</span>", "")
}

// Returns the letters in each element that can set off a headword, counted from the article's
// first.
pub fn set_off_letters(source: Str) -> List<(Int, Int)> {
  is_counted = shown(source).map(each => each.is_letter())
  var found = List<(Int, Int)>(), starts = List<Int>(), chars = 0, letters = 0
  for token in html.tokens(source) {
    match token {
      :start(tag) => if not html.is_void(tag.name) { starts.push(letters) }
      :end(name) => {
        start = starts.pop() else panic("every tag nests")
        if name is "h2" | "dt" | "b" | "i" { found.push((start, letters)) }
      }
      :comment(_) => {}
      :text(text) => for _ in text.chars {
        if is_counted[chars] { letters += 1 }
        chars += 1
      }
    }
  }

  found
}
