// Finds which of the open elements a tag ends. `open` has the outermost first, and an element's
// depth is its position there.
import ./elements
import ./markup { Scope }
import ./pages { Pages, Standing }

// An open element. The document itself is one too, with no name.
pub data Element {
  name: Text = "",
  start: Int = -1,
  scope: Scope = :untagged,
  is_verbatim: Bool = false,
  is_xml: Bool = false,  // whether XML's rules hold inside it, as in XHTML and <svg>
  standing: Standing = Standing.ordinary(),
}

pub fn Element.needs_end_tag(self) -> Bool { @is_xml or not elements.has_optional_end(@name) }

// A browser puts what follows </body> or </html> in the elements that were open before it.
pub fn Element.outlasts_end_tag(self) -> Bool { @standing.is_own() and not @is_xml }

// Returns the depth of the outermost element whose end tag was left out before the start tag
// `next`. A pasted page ends nothing around it, except for its own head if it has no <html>.
pub fn find_implied_end(next: Str, open: [Element], seen: Pages) -> Int? {
  is_pasted = seen.begins_pasted(next, open)
  var found: Int? = none
  for depth, element in reverse open {
    if element.needs_end_tag() { break }
    if elements.is_ended_by(element.name, next) and (element.name == "head" or not is_pasted) {
      found = depth
    }

    if element.standing.is_pasted() { break }
  }

  found
}

// Returns the depth of the element that the end tag at `at` closes, or of the one that's in its
// way. An element that's always empty, such as <br>, is never open, so don't ask about one.
pub fn find_blocker(name: Str, at: Size, open: [Element], edit seen: Pages) -> Size {
  // Only the end of a block can stand for end tags that were left out inside it.
  is_block = elements.role(name).is_block()
  var has_left_page = false
  for depth, element in reverse open {
    if element.name == name or not is_block or element.needs_end_tag() { return depth }

    // A stray tag such as </p> stays inside a pasted page. But if the innermost such page has no
    // end tags of its own, it ends with the element around it.
    if element.standing.is_pasted() and elements.has_optional_end(name) {
      if has_left_page or seen.has_end_tag_after(at) { return depth }
      has_left_page = true
    }
  }

  panic("the document itself is always open")
}

// Whether an end tag that matches nothing can be passed over, as in `<p><ul>…</ul></p>`.
pub fn is_harmless_stray(name: Str, blocker: Element) -> Bool {
  not blocker.is_xml and elements.has_optional_end(name) and elements.role(blocker.name).is_block()
}
