// Tells an article's own page from one that's pasted into it, or joined on after it.
//
// The first <html> and <body> are the article's own. A later page is pasted if it starts inside
// another element, or in another page's body. Words or markup begin a body that has no <body> tag.
// But a page that follows the article's own </body> or </html> is joined: it takes the last page's
// place, and is the article's own in turn.
import ./elements
import ./nesting { Element }

pub type Standing =
  | own       // the article's own <html> or <body>
  | pasted    // the outermost element of a pasted page
  | ordinary  // any other element, such as the <body> inside a pasted <html>

pub type Pages {
  source: Str,
  has_own_ended: Bool = false,  // whether the latest own page has had its </body> or </html>
  in_body: Set<Int> = Set(),    // each <html> whose body is under way, by where it starts
  last_end_tag: Int? = none,    // what `last_inner_end_tag` gives, once that's been needed
}

pub fn Pages.new(source: Str) -> Pages { Pages { source } }

// Whether a start tag would begin a pasted page, inside the elements that are `open`.
pub fn Pages.is_pasted(self, name: Str, open: [Element]) -> Bool {
  if name is not "html" | "body" or @is_joined(open) { return false }

  parent = open.last_where(element => element.name != "head")
    else panic("the document itself is always open")
  match parent.name[..] {
    "" => false
    "html" => name == "html" and @in_body.has(parent.start)
    else => true
  }
}

fn Pages.is_joined(self, open: [Element]) -> Bool {
  @has_own_ended
    and not open[1..].any(element => element.needs_end_tag() or element.standing == :pasted)
}

// Whether an element is where the article's own <html> or <body> would be.
fn can_be_own(name: Str, open: [Element]) -> Bool {
  name is "html" | "body"
    and open.all(element => element.name is "" | "html" and element.standing != :pasted)
}

// Notes that an element opens at `start`, and returns its standing.
pub fn Pages.note_start(edit self, name: Str, start: Size, open: [Element]) -> Standing {
  if @is_pasted(name, open) {
    if name == "html" { @in_body.add(start) }
    return :pasted
  }

  if not can_be_own(name, open) { return :ordinary }

  @has_own_ended = false
  :own
}

// Notes a start tag that comes directly inside `parent`, even if its element is empty.
pub fn Pages.note_child(edit self, parent: Element, name: Str) {
  if parent.name == "html" and elements.is_content(name) { @in_body.add(parent.start) }
}

// Notes text that comes directly inside `parent`.
pub fn Pages.note_text(edit self, parent: Element, text: Str) {
  if parent.name == "html" and not text.is_blank() { @in_body.add(parent.start) }
}

// Notes that an element has had its end tag.
pub fn Pages.note_end(edit self, element: Element, parent: Element) {
  if element.outlasts_end_tag() {
    @has_own_ended = true
  } else if element.name == "body" {
    _ = @in_body.swap_remove(parent.start)
  }
}

// Whether a pasted page that's open at `at` may still get a `</body>` or `</html>` of its own. What
// lies ahead hasn't been read yet, so this goes by the bare text, and even one in a comment counts.
pub fn Pages.has_end_tag_after(edit self, at: Size) -> Bool {
  last = @last_end_tag else last_inner_end_tag(@source)
  @last_end_tag = last
  last > at
}

// Returns where the last `</body>` or `</html>` is, apart from those that end the article, or -1.
fn last_inner_end_tag(source: Str) -> Int {
  lowercase = source.lower_ascii()
  inner = lowercase.trim_end().trim_suffix("</html>").trim_end().trim_suffix("</body>")
  max(find_last_text(inner, "</body"), find_last_text(inner, "</html"))
}

fn find_last_text(text: Str, part: Str) -> Int {
  if text.cut_last_text(part) is (before, some(_)) { before.size } else { -1 }
}
