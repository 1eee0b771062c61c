// The text form of declarations and of descriptions.

import scan { ParseError, Scanner }
import ./hierarchy { Declaration, Hierarchy, Kind, any_id, text_id }
import ./names
import ./solver { Draft }
import ./structure { Node, root }

fn scanner(text: Str) -> Scanner { scan.new(text, scan.Comments { line: "//" }) }

fn read_name(edit input: Scanner, what: Str) -> Text fails ParseError {
  _ = input.skip_to_token()
  name = input.eat_chars_while(names.is_name_char)
  if name.is_empty() { fail input.error("expected {what}") }
  name
}

// Reads declarations such as `car, van < vehicle [engine: engine];`.
pub fn read_declarations(text: Str) -> List<Declaration> fails ParseError {
  var input = scanner(text), declarations = List<Declaration>()
  while input.skip_to_token() is not none {
    var kinds: List<Text> = [read_name(edit input, "a kind")]
    while input.eat_token(",") { kinds.push(read_name(edit input, "a kind")) }
    parent: Text = if input.eat_token("<") { read_name(edit input, "a kind") } else { "any" }
    requires = read_requirements(edit input)
    input.expect_token(";")
    for name in kinds { declarations.push(Declaration { name, parent, requires }) }
  }

  declarations
}

fn read_requirements(edit input: Scanner) -> List<(Text, Text)> fails ParseError {
  var requires = List<(Text, Text)>()
  if not input.eat_token("[") { return requires }
  while not input.eat_token("]") {
    feature = read_feature(edit input)
    requires.push((feature, read_name(edit input, "a kind")))
    read_separator(edit input)
  }

  requires
}

fn read_feature(edit input: Scanner) -> Text fails ParseError {
  feature = read_name(edit input, "a feature or `]`")
  input.expect_token(":")
  feature
}

// The comma may be left out after a list's last feature.
fn read_separator(edit input: Scanner) fails ParseError {
  if input.skip_to_token() != ']' and not input.eat_token(",") {
    fail input.error("expected `,` or `]`")
  }
}

// The node that a tag was first written on, and the offset of that `#` in the text.
type Tag { node: Size, offset: Size, times_written: Int = 0 }

// Reads a description such as `car [body: #paint red, trim: #paint, name: "Comet"]`. It keeps its
// own stack, so no nesting is too deep.
pub fn read_description(tree: Hierarchy, text: Str) -> Draft fails ParseError {
  var input = scanner(text), draft = Draft.new(), tags = Map<Text, Tag>()
  var node = root, open = List<Size>()
  loop {
    has_head = read_head(tree, edit input, edit draft, edit tags, node)
    if input.eat_token("[") {
      open.push(node)
    } else if not has_head {
      fail input.error("expected a kind, a text, a #tag or `[`")
    } else if not open.is_empty() {
      read_separator(edit input)
    }

    while not open.is_empty() and input.eat_token("]") {
      open.pop()
      if not open.is_empty() { read_separator(edit input) }
    }

    parent = open.last() else break
    node = draft.value_of(parent, read_feature(edit input))
  }

  input.expect_end()

  // A lone tag is likely a misspelling, which would quietly lose the sharing that was meant.
  for name, tag in tags {
    if tag.times_written == 1 {
      fail input.error_at(tag.offset, "the tag #{name} appears only once")
    }
  }

  draft
}

// Reads what may come before a value's features, a tag and then a kind. Returns false if it has
// neither.
fn read_head(
  tree: Hierarchy,
  edit input: Scanner,
  edit draft: Draft,
  edit tags: Map<Text, Tag>,
  node: Size,
) -> Bool fails ParseError {
  is_tagged = input.eat_token("#")
  if is_tagged {
    offset = input.offset() - "#".size
    edit tag = tags.get_or_insert(read_name(edit input, "a tag"), Tag { node, offset })
    tag.times_written += 1
    draft.share(tag.node, node)
  }

  kind = read_kind(tree, edit input) else return is_tagged
  draft.add_kind(node, kind)
  true
}

fn read_kind(tree: Hierarchy, edit input: Scanner) -> Kind? fails ParseError {
  if input.skip_to_token() == '"' { return Kind { id: text_id, text: read_quoted(edit input) } }
  start = input.offset()
  name = input.eat_chars_while(names.is_name_char)
  if name.is_empty() { return none }
  kind = tree.find(name) else fail input.error_at(start, "there is no kind named {name}")
  kind
}

const quote_or_backslash = ascii_set(`"\`)

fn read_quoted(edit input: Scanner) -> Text fails ParseError {
  start = input.offset()
  input.expect_token(`"`)
  var text = ""
  loop {
    text.add(input.eat_until_one_of(quote_or_backslash))
    if input.eat(`"`) { return text }
    if input.is_at_end() { fail input.error_at(start, "this text has no closing quote") }
    if input.eat(`\"`) {
      text.add(`"`)
    } else if input.eat(`\\`) {
      text.add(`\`)
    } else {
      fail input.error("only a quote or a backslash can follow a backslash")
    }
  }
}

type Piece = plain(Text) | value(Size)

// Writes a structure as `read_description` reads it. A shared value is spelled out where it first
// appears, and its tag stands for it after that.
pub fn write_description(tree: Hierarchy, nodes: [Node]) -> Text {
  uses = count_uses(nodes)
  var text = "", tags = Map<Size, Int>(), rest: List<Piece> = [:value(root)]
  while rest.pop() is some(piece) {
    match piece {
      :plain(plain) => text.add(plain)
      :value(at) => if tags.get(at) is some(tag) {
        text.add("#{tag}")
      } else {
        if uses[at] > 1 { tags[at] = tags.size + 1 }
        text.add(head_of(tree, nodes[at], tags.get(at)))
        for i, (feature, value) in reverse structure.sorted_arcs(nodes[at]) {
          if i == nodes[at].arcs.size - 1 { rest.push(:plain("]")) }
          rest.push(:value(value))
          rest.push(:plain(if i == 0 { "[{feature}: " } else { ", {feature}: " }))
        }
      }
    }
  }

  text
}

// The root has a use of its own, so it's shared if any arc leads to it.
fn count_uses(nodes: [Node]) -> List<Int> {
  var uses = List.filled(nodes.size, 0)
  uses[root] = 1
  for node in nodes {
    for _, value in node.arcs { uses[value] += 1 }
  }

  uses
}

// What comes before a value's features. The kind `any` is written only if there's nothing else.
fn head_of(tree: Hierarchy, node: Node, tag: Int?) -> Text {
  var words = List<Text>()
  if tag is some(number) { words.push("#{number}") }
  if node.kind.id != any_id or (words.is_empty() and node.arcs.is_empty()) {
    words.push(tree.label(node.kind))
  }

  if words.is_empty() or node.arcs.is_empty() { words.join(" ") } else { words.join(" ") + " " }
}
