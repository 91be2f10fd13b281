// Finds the text of an HTML part, and where its layout parts one word from the next.
import html
import html/appearance

// Returns a page's text, without its tags, scripts and styles.
pub fn text_of(page: Str) -> Text {
  var text = "", is_code = false, open = OpenElements {}
  for token in html.tokenizer(page) {
    match token {
      :start(tag) => {
        is_code = tag.name is "script" | "style"
        if open.start(tag) {
          text.push('\n')
        } else if appearance.marker_for(tag.name) is not none {
          text.push(' ')  // It's a picture, or the like.
        }
      }
      :end(name) => {
        is_code = false
        if open.end(name) { text.push('\n') }
      }
      :text(piece) => if not is_code { text.add(piece) }
      :comment(_) => {}
    }
  }

  text
}

type Element { name: Text, is_apart: Bool, parts_children: Bool }

// `counts` is by name, so that a stray end tag costs no search.
type OpenElements { stack: List<Element> = [], counts: Map<Text, Int> = Map() }

// Returns whether the tag parts the words on either side of it.
fn OpenElements.start(edit self, tag: html.Tag) -> Bool {
  style = appearance.read_style(tag.get("style") else "", tag.get("hidden"))
  is_apart = appearance.separates_words(tag.name)
    or sets_apart(style, tag.name)
    or (@stack.last() is some(parent) and parent.parts_children)
  if not html.is_void(tag.name) {
    @stack.push(Element { name: tag.name, is_apart, parts_children: style.separates_children })
    @counts.increment(tag.name)
  }

  is_apart
}

// Returns the same for an end tag, which also closes what was left open inside its element.
fn OpenElements.end(edit self, name: Str) -> Bool {
  if (@counts.get(name) else 0) == 0 { return appearance.separates_words(name) }

  loop {
    closed = @stack.pop() else panic("an element that's counted is on the stack")
    @counts.get_or_insert(closed.name, 0) -= 1
    if closed.name == name { return closed.is_apart }
  }
}

fn sets_apart(style: appearance.Style, name: Str) -> Bool {
  // A link with a box of its own is a button. Another such box may be just a word's first letter.
  is_button = style.has_own_box and name == "a"
  style.is_block or style.is_cell or style.is_displayed == false or is_button
}
