// Builds articles from generated steps, and tags them, for the tests in this folder.
import ../helpers { model_of }
import ../marking { Marked }
import ../model { Model }

pub fn small_model() -> Model {
  model_of("te whānau me te take", "the family will take the boat")
}

pub fn mark(source: Str) -> Marked { marking.mark(source, small_model()) }

pub table Bit | source: Str {
  maori       | "whānau "
  english     | "the "
  both        | "take "
  half_word   | "whaka"
  strange     | "ça"
  decomposed  | "a\u{304}"
  reference   | "&#257;"
  unfinished  | "&not"
  ampersand   | "&"
  apostrophe  | "'"
  number      | "1"
  stop        | ". "
  less_than   | "< "
  new_line    | "\n"
  empty_line  | "\r\n\r\n"
  greek       | "λ"
  comment     | "<!-- <b> te -->"
  line_break  | "<br>"
  picture     | `<img alt="a > b">`
  script      | "<script>te <b></script>"
  style       | "<style>te <b></style>"
  text_area   | "<textarea>te <b></textarea>"
  formula     | "<math><mi>te</mi></math>"
}

// `before` and `after` open and close the list or table that the element belongs in.
pub table Element | tag: Str | is_block: Bool | before: Str             | after: Str {
  bold            | "b"      | false          | ""                      | ""
  italic          | "i"      | false          | ""                      | ""
  span            | "span"   | false          | ""                      | ""
  code            | "code"   | false          | ""                      | ""
  division        | "div"    | true           | ""                      | ""
  paragraph       | "p"      | true           | ""                      | ""
  heading         | "h2"     | true           | ""                      | ""
  item            | "li"     | true           | "<ul>"                  | "</ul>"
  term            | "dt"     | true           | "<dl>"                  | "<dd></dd ></dl>"
  definition      | "dd"     | true           | "<dl><dt></dt >"        | "</dl>"
  cell            | "td"     | true           | "<table><tr>"           | "</tr ></table>"
  last_cell       | "td"     | true           | "<table><tr lang='en'>" | "</tr ><tr><td>te</td ></tr ></table>"
}

pub table Attributes | source: Str {
  plain              | " class='x'"
  maori              | " lang='mi'"
  english            | " lang='en'"
  french             | " lang='fr'"
  unknown            | " lang=''"
  xml_maori          | " xml:lang='mi'"
  clashing           | " lang='mi' xml:lang='en'"
  guess              | " lang='mi' data-review"
  other_guess        | " lang='fr' data-review=''"
  no_guess           | " data-review"
  tooltip            | " title='the'"
  label              | " aria-label='the'"
}

pub type Step =
  | add(Bit, List<Bit>)
  | open(Element)
  | open_with(Element, Attributes)
  | next_item(Attributes)  // or the next term, definition or cell
  | close

// `english` and `maori` are the codes that new spans should have.
pub table Page | start: Str                                | english: Str     | maori: Str | is_xhtml: Bool {
  fragment     | ""                                        | "en"             | "mi"       | false
  whole        | "<!DOCTYPE html><html><head lang='fr'></head ><body>" | "en" | "mi"       | false
  in_english   | "<html lang='en-NZ'><body>"               | "en-NZ"          | "mi"       | false
  in_maori     | "<html><body lang='mi-NZ'>"               | "en"             | "mi-NZ"    | false
  in_french    | "<html lang='fr'><body>"                  | "en"             | "mi"       | false
  undecided    | "<html lang=''><body>"                    | "en"             | "mi"       | false
  overruled    | "<html lang='en-NZ'><body lang='mi_NZ'>"  | "en"             | "mi"       | false
  declared     | "<?xml version='1.0'?><html><body>"       | "en"             | "mi"       | true
  namespaced   | "<html xmlns='x' xml:lang='en-NZ'><body>" | "en-NZ"          | "mi"       | true
}

// Every element is closed, so that the library's tokenizer can follow them. An end tag that HTML
// lets a writer leave out has a space in it, as in `</p >`.
pub fn article_of(page: Page, steps: [Step]) -> Text {
  var writer = Writer { text: page.start }
  for step in steps {
    match step {
      :add(bit, more) => for each_bit in [bit] + more { writer.text.add(each_bit.source) }
      :open(element) => writer.start(element, :plain)
      :open_with(element, attributes) => writer.start(element, attributes)
      :next_item(attributes) => writer.start_next_item(attributes)
      :close => writer.close(is_implied: false)
    }
  }

  writer.close_all_but(0)
  if page != :fragment { writer.text.add("</body ></html >") }
  if page.is_xhtml { as_xml(writer.text) } else { writer.text }
}

// Leaves out each end tag that may be left out.
pub fn abbreviated(article: Str) -> Text {
  var text = "{article}"
  for name in "html head body p li dt dd tr td".words() { text = text.replace("</{name} >", "") }
  text
}

fn as_xml(article: Str) -> Text {
  article.replace(" >", ">").replace("<br>", "<br/>").replace(`b">`, `b"/>`)
}

type Writer { text: Text, open: List<Element> = [] }

// The attribute `old` tells an existing span from a new one.
fn Writer.add_start_tag(edit self, element: Element, attributes: Attributes) {
  @text.add("<{element.tag}{attributes.source} old>")
}

fn Writer.start(edit self, element: Element, attributes: Attributes) {
  if element.is_block and @open.find(:paragraph) is some(depth) {
    @close_all_but(depth + 1)
    @close(is_implied: true)
  }

  @text.add(element.before)
  @add_start_tag(element, attributes)
  @open.push(element)
}

fn Writer.start_next_item(edit self, attributes: Attributes) {
  depth = @open.find_last_where(element => not element.before.is_empty()) else return
  @close_all_but(depth + 1)
  @text.add("</{@open[depth].tag} >")
  if @open[depth] == :term { @open[depth] = :definition }
  @add_start_tag(@open[depth], attributes)
}

// `is_implied` says that what comes next would end a paragraph anyway.
fn Writer.close(edit self, is_implied: Bool) {
  element = @open.pop() else return
  is_optional = not element.before.is_empty() or (element == :paragraph and is_implied)
  @text.add("</{element.tag}{if is_optional { " " } else { "" }}>{element.after}")
}

fn Writer.close_all_but(edit self, count: Int) {
  while @open.size > count {
    @close(is_implied: @open.get(@open.size - 2)?.is_block else true)
  }
}
