import ./sample_mail { passages_of }

fn words_of_page(page: Str) -> List<Text> { passages_of("Content-Type: text/html\n\n{page}") }

test "words that a page shows apart aren't run together" {
  page = each(
    `red<img src="dot.png">fox`,
    `<span style="display:block">red</span>fox`,
    `<span style="display:none">red</span>fox`,
    `<a style="display:inline-block">red</a><a style="display:inline-block">fox</a>`,
    `<div style="display:flex"><span>red</span><span>fox</span></div>`,
  )
  expect words_of_page(page) == ["body: red fox"]
}

// How a browser lays an element out: apart from the text around it, and its children from each
// other.
table Kind    | name: Str | style: Str             | is_apart: Bool | parts_children: Bool {
  bold        | "b"       | ""                     | false          | false
  colored     | "span"    | "color:red"            | false          | false
  link        | "a"       | "color:red"            | false          | false
  big_initial | "span"    | "float:left"           | false          | false
  division    | "div"     | ""                     | true           | false
  block       | "span"    | "display:block"        | true           | false
  cell        | "span"    | "display:table-cell"   | true           | false
  hidden      | "span"    | "display:none"         | true           | false
  button      | "a"       | "display:inline-block" | true           | false
  flex        | "div"     | "display:flex"         | true           | true
  grid        | "span"    | "display:grid"         | true           | true
}

type Node = letter | picture | line_break | element(Kind, List<Node>)

fn Node.source(self) -> Text {
  match self {
    :letter => "x"
    :picture => "<img src=a>"
    :line_break => "<br>"
    :element(kind, children) => {
      inside = children.map(child => child.source()).join("")
      "<{kind.name} style='{kind.style}'>{inside}</{kind.name}>"
    }
  }
}

fn Node.shown(self, is_set_apart: Bool = false) -> Text {
  match self {
    :letter => "x"
    :picture | :line_break => " "
    :element(kind, children) => {
      inside = children.map(child => child.shown(kind.parts_children)).join("")
      if is_set_apart or kind.is_apart { " {inside} " } else { inside }
    }
  }
}

test "a page has the words that its layout shows, however its elements nest" (nodes: List<Node>) {
  page = Node.element(:division, nodes)
  expect words_of_page(page.source()) == passages_of("\n{page.shown()}")
}

test "tags that are left open, or were never opened, neither join words nor break them" {
  expect words_of_page(`<span style="display:block"><b>red</span>f</b>o</span>x</p>tea`)
    == ["body: red fox tea"]
}
