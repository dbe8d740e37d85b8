// Tells an article's own page from one that's pasted into it, or joined on after it.
//
// The first <html> and <body> are the article's own. A later page is pasted if it starts inside
// another element, or in another page's body. Words or markup begin a body that has no <body> tag.
// But a page that follows the article's own </body> or </html> is joined: it takes the last page's
// place, and is the article's own in turn.
import ./elements
import ./nesting { Element }

type Kind =
  | own       // the article's own <html> or <body>
  | pasted    // the outermost element of a pasted page
  | ordinary  // any other element, such as the <body> inside a pasted <html>

// What an open element is to the article's pages. Only this module changes it.
pub type Standing {
  kind: Kind,
  is_in_body: Bool = false,  // in an <html>, whether its body is under way
}

pub fn Standing.ordinary() -> Standing { Standing { kind: :ordinary } }

pub fn Standing.is_own(self) -> Bool { @kind == :own }

pub fn Standing.is_pasted(self) -> Bool { @kind == :pasted }

pub type Pages {
  source: Str,
  has_own_ended: Bool = false,  // whether the latest own page has had its </body> or </html>
  last_end_tag: Int? = none,    // what `last_inner_end_tag` gives, once that's been needed
}

pub fn Pages.new(source: Str) -> Pages { Pages { source } }

// Whether a start tag would begin a pasted page, inside the elements that are `open`.
pub fn Pages.begins_pasted(self, name: Str, open: [Element]) -> Bool {
  if name is not "html" | "body" or @is_joined(open) { return false }

  parent = open.last_where(element => element.name != "head")
    else panic("the document itself is always open")
  match parent.name[..] {
    "" => false
    "html" => name == "html" and parent.standing.is_in_body
    else => true
  }
}

fn Pages.is_joined(self, open: [Element]) -> Bool {
  @has_own_ended
    and not open[1..].any(element => element.needs_end_tag() or element.standing.is_pasted())
}

// Whether an element is where the article's own <html> or <body> would be.
fn can_be_own(name: Str, open: [Element]) -> Bool {
  name is "html" | "body"
    and open.all(element => element.name is "" | "html" and not element.standing.is_pasted())
}

// Notes that an element opens, and returns its standing.
pub fn Pages.note_start(edit self, name: Str, open: [Element]) -> Standing {
  if @begins_pasted(name, open) { return Standing { kind: :pasted, is_in_body: true } }
  if not can_be_own(name, open) { return Standing.ordinary() }

  @has_own_ended = false
  Standing { kind: :own }
}

// Notes a start tag that comes directly inside `parent`, even if its element is empty.
pub fn note_child(edit parent: Element, name: Str) {
  if parent.name == "html" and elements.is_content(name) { parent.standing.is_in_body = true }
}

// Notes text that comes directly inside `parent`.
pub fn note_text(edit parent: Element, text: Str) {
  if parent.name == "html" and not text.is_blank() { parent.standing.is_in_body = true }
}

// Notes that the element at `depth` has had its end tag.
pub fn Pages.note_end(edit self, edit open: [Element], depth: Size) {
  if open[depth].outlasts_end_tag() {
    @has_own_ended = true
  } else if open[depth].name == "body" {
    open[depth - 1].standing.is_in_body = false
  }
}

// Whether a pasted page that's open at `at` may still get a `</body>` or `</html>` of its own. What
// lies ahead hasn't been read yet, so this goes by the bare text, and even one in a comment counts.
pub fn Pages.has_end_tag_after(edit self, at: Size) -> Bool {
  last = @last_end_tag else last_inner_end_tag(@source)
  @last_end_tag = last
  last > at
}

// Returns where the last `</body>` or `</html>` is, apart from those that end the article, or -1.
fn last_inner_end_tag(source: Str) -> Int {
  lowercase = source.lower_ascii()
  inner = lowercase.trim_end().trim_suffix("</html>").trim_end().trim_suffix("</body>")
  max(find_last_text(inner, "</body"), find_last_text(inner, "</html"))
}

fn find_last_text(text: Str, part: Str) -> Int {
  if text.cut_last_text(part) is (before, some(_)) { before.size } else { -1 }
}
