// The language of a generated page itself, and pages that are pasted into another.
import ../helpers { prose_of }
import ../marking { Marked }
import ../markup
import ./articles { Bit, Page, Step, abbreviated, article_of, mark }

test "an undecided page gets the spans and doubts of one with no language" (
  is_xhtml: Bool,
  steps: List<Step>,
) {
  source = article_of(if is_xhtml { :declared } else { :whole }, steps)
  plain = mark(source)
  for (on_html, on_body) in [
    (" lang=''", ""),
    ("", " lang=' UND '"),
    (" lang='en-NZ' xml:lang='mul'", ""),
    (" lang='fr'", " lang='en_NZ'"),
    (" lang='mi-NZ'", " xml:lang='mi_NZ' data-review=''"),
  ] {
    expect mark(with_attributes(source, on_html, on_body))
      == Marked { ..plain, text: with_attributes(plain.text, on_html, on_body) }
  }
}

fn with_attributes(page: Str, on_html: Str, on_body: Str) -> Text {
  page.replace("<html>", "<html{on_html}>").replace("<body>", "<body{on_body}>")
}

fn scopes_in(source: Str) -> List<markup.Scope> { prose_of(source).words.map(word => word.scope) }

// A browser passes over these end tags.
test "</body> and </html> end no language in HTML" (
  page: Page,
  steps: List<Step>,
  footer: List<Step>,
) {
  if page.is_xhtml { return }

  paragraph = each("", "<p lang='mi'>")
  body = abbreviated(article_of(page, steps)) + " " + paragraph
  rest = " te " + article_of(:fragment, footer)
  expect scopes_in(body + each("</body>", "</html>", "</body></html>") + rest)
    == scopes_in(body + rest)
}

test "a pasted page changes no language around it" (page: Page, steps: List<Step>) {
  if page.is_xhtml { return }

  pasted = article_of(page, steps)
  quoted = "<blockquote lang='fr'>{pasted} te</blockquote>"
  expect mark(quoted).text == quoted
  expect scopes_in("<div>{pasted} te</div>").last() == :untagged
}

// No start tag ends an element that HTML doesn't define, and such an element ends no other.
test "wherever a page is pasted, it's read as if an element of its own held it" (
  page: Page,
  before: List<Step>,
  after: List<Step>,
  pasted_page: Page,
  pasted_steps: List<Step>,
) {
  if page.is_xhtml or pasted_page == :fragment { return }

  // The page takes the place of each comment. With no <body> tag, words begin the outer body.
  start = if page == :fragment { "<html lang='en'>te " } else { "" }
  outer = start + article_of(page, before + [:add(:comment, [])] + after)
  stray = if pasted_page.is_xhtml { "" } else { "</p></li></td>" }
  pasted =
    article_of(pasted_page, pasted_steps).replace("</body ></html >", "{stray}</body></html>")
  bare = outer.replace(Bit.comment.source, "{pasted} te ")
  held = outer.replace(Bit.comment.source, "<entry>{pasted}</entry> te ")
  for (source, model) in [(bare, held), (abbreviated(bare), abbreviated(held))] {
    expected = mark(model)
    expect mark(source)
      == Marked { ..expected, text: expected.text.replace("<entry>", "").replace("</entry>", "") }
  }
}
