// The text form of declarations and of descriptions.

import scan { ParseError, Scanner }
import ./hierarchy { Hierarchy, Kind, any_id, text_id }
import ./names
import ./sketch { Constraints, Feature, Sketch }
import ./solver { Draft }
import ./structure { Node, root }

const line_ends = ascii_set("\r\n")

// Skips spaces and comments, and returns the next byte. The scanner isn't told about comments,
// since it would only end one at a line feed.
fn skip_gap(edit input: Scanner) -> u8? {
  loop {
    next = input.skip_to_token()
    if not input.eat("//") { return next }
    _ = input.eat_until_one_of(line_ends)
  }
}

fn eat_mark(edit input: Scanner, mark: Str) -> Bool {
  _ = skip_gap(edit input)
  input.eat(mark)
}

fn expect_mark(edit input: Scanner, mark: Str) fails ParseError {
  _ = skip_gap(edit input)
  input.expect_token(mark)
}

fn read_name(edit input: Scanner, what: Str) -> Str fails ParseError {
  _ = skip_gap(edit input)
  name = input.eat_chars_while(names.is_name_char)
  if name.is_empty() { fail input.error("expected {what}") }
  name
}

// Reads declarations such as `car, van < vehicle [engine: engine, body: #paint, trim: #paint];`.
pub fn read_declarations(text: Str) -> List<Sketch> fails ParseError {
  var input = scan.new(text), sketches = List<Sketch>(), lone_tag: ParseError? = none
  while skip_gap(edit input) is not none {
    var earlier = List<Str>(), last = read_name(edit input, "a kind")
    while eat_mark(edit input, ",") {
      earlier.push(last)
      last = read_name(edit input, "a kind")
    }

    parent: Str = if eat_mark(edit input, "<") { read_name(edit input, "a kind") } else { "any" }
    var sketch = Sketch { name: last, parent }, tags = Map<Text, Tag>()
    if eat_mark(edit input, "[") { read_entries(edit input, edit sketch, edit tags) }
    expect_mark(edit input, ";")
    if lone_tag is none { lone_tag = lone_tag_error(input, tags) }
    for name in earlier { sketches.push(Sketch { ..sketch, name }) }
    sketches.push(sketch)
  }

  // As in a description, any other ParseError comes first.
  if lone_tag is some(error) { fail error }
  sketches
}

// Reads what's inside a declaration's brackets.
fn read_entries(edit input: Scanner, edit sketch: Sketch, edit tags: Map<Text, Tag>)
    fails ParseError {
  while not eat_mark(edit input, "]") {
    name = read_feature(edit input)
    feature = read_plain_value(edit input, name)
      else read_constraint(edit input, edit sketch, edit tags, name)
    sketch.features.push(feature)
    read_separator(edit input)
  }
}

// Reads the value of the feature `name`, unless it's a constraint. That leaves a kind's name, `[]`
// or both.
fn read_plain_value(edit input: Scanner, name: Str) -> Feature? {
  var ahead = input
  _ = skip_gap(edit ahead)
  word = ahead.eat_chars_while(names.is_name_char)
  kind: Text? = if word.is_empty() { none } else { word }
  is_plain = if eat_mark(edit ahead, "[") { eat_mark(edit ahead, "]") } else { kind is not none }
  if not is_plain { return none }
  input = ahead
  Feature { name, kind }
}

// Reads any other value of the feature `name` into the sketch's constraints.
fn read_constraint(
  edit input: Scanner,
  edit sketch: Sketch,
  edit tags: Map<Text, Tag>,
  name: Str,
) -> Feature fails ParseError {
  var own = sketch.constraints.take() else Box.of(Constraints {}), feature = Feature { name }
  top = own.draft.value_of(root, name)
  read_value(edit input, edit own.draft, edit tags, top, (node, kind) => {
    if node == top { feature.kind = kind } else { own.kinds.push((node, kind)) }
    Kind { id: any_id }
  })

  sketch.constraints = own
  feature
}

fn read_feature(edit input: Scanner) -> Str fails ParseError {
  feature = read_name(edit input, "a feature or `]`")
  expect_mark(edit input, ":")
  feature
}

// The comma may be left out after a list's last feature.
fn read_separator(edit input: Scanner) fails ParseError {
  if skip_gap(edit input) != ']' and not eat_mark(edit input, ",") {
    fail input.error("expected `,` or `]`")
  }
}

// The node that a tag was first written on, and the offset of that `#` in the text.
type Tag { node: Size, offset: Size, times_written: Int = 0 }

// A lone tag is likely a misspelling, which would quietly lose the sharing that was meant.
fn lone_tag_error(input: Scanner, tags: Map<Text, Tag>) -> ParseError? {
  for name, tag in tags {
    if tag.times_written == 1 {
      return input.error_at(tag.offset, "the tag #{name} appears only once")
    }
  }

  none
}

// Reads a description such as `car [body: #paint red, trim: #paint, name: "Comet"]`.
pub fn read_description(tree: Hierarchy, text: Str) -> Draft fails ParseError {
  var input = scan.new(text), draft = Draft.new(), tags = Map<Text, Tag>()
  read_value(edit input, edit draft, edit tags, root, (_, name) => tree.find(name))
  _ = skip_gap(edit input)
  input.expect_end()
  if lone_tag_error(input, tags) is some(error) { fail error }
  draft
}

// Reads the value of the node `top`. It keeps its own stack, so no nesting is too deep. `find_kind`
// is given each node that has a kind's name, and that name.
fn read_value(
  edit input: Scanner,
  edit draft: Draft,
  edit tags: Map<Text, Tag>,
  top: Size,
  find_kind: fn(Size, Str) -> Kind?,
) fails ParseError {
  var node = top, open = List<Size>()
  loop {
    is_tagged = read_tag(edit input, edit draft, edit tags, node)
    kind = read_kind(edit input, name => find_kind(node, name))
    has_head = is_tagged or kind is not none
    if take kind is some(it) { draft.add_kind(node, it) }
    if eat_mark(edit input, "[") {
      open.push(node)
    } else if not has_head {
      fail input.error("expected a kind, a text, a #tag or `[`")
    } else if not open.is_empty() {
      read_separator(edit input)
    }

    while not open.is_empty() and eat_mark(edit input, "]") {
      open.pop()
      if not open.is_empty() { read_separator(edit input) }
    }

    parent = open.last() else return
    node = draft.value_of(parent, read_feature(edit input))
  }
}

// Returns false if there's no tag.
fn read_tag(edit input: Scanner, edit draft: Draft, edit tags: Map<Text, Tag>, node: Size) -> Bool
    fails ParseError {
  if not eat_mark(edit input, "#") { return false }
  offset = input.offset() - "#".size

  // No gap is skipped here, or `# red` would be a tag and not the kind that it looks like.
  name = input.eat_chars_while(names.is_name_char)
  if name.is_empty() { fail input.error("expected a tag") }
  edit tag = tags.get_or_insert(name, Tag { node, offset })
  tag.times_written += 1
  draft.share(tag.node, node)
  true
}

fn read_kind(edit input: Scanner, find_kind: fn(Str) -> Kind?) -> Kind? fails ParseError {
  if skip_gap(edit input) == '"' { return Kind { id: text_id, text: read_quoted(edit input) } }
  start = input.offset()
  name = input.eat_chars_while(names.is_name_char)
  if name.is_empty() { return none }
  kind = find_kind(name) else fail input.error_at(start, "there is no kind named {name}")
  kind
}

const quote_or_backslash = ascii_set(`"\`)

fn read_quoted(edit input: Scanner) -> Text fails ParseError {
  start = input.offset()
  input.expect_token(`"`)
  var text = ""
  loop {
    text.add(input.eat_until_one_of(quote_or_backslash))
    if input.eat(`"`) { return text }
    if input.is_at_end() { fail input.error_at(start, "this text has no closing quote") }
    if input.eat(`\"`) {
      text.add(`"`)
    } else if input.eat(`\\`) {
      text.add(`\`)
    } else {
      fail input.error("only a quote or a backslash can follow a backslash")
    }
  }
}

type Piece = plain(Text) | value(Size)

// Writes a structure as `read_description` reads it. A shared value is spelled out where it first
// appears, and its tag stands for it after that.
pub fn write_description(tree: Hierarchy, nodes: [Node]) -> Text {
  uses = count_uses(nodes)
  var text = "", tags = Map<Size, Int>(), rest: List<Piece> = [:value(root)]
  while rest.pop() is some(piece) {
    match piece {
      :plain(plain) => text.add(plain)
      :value(at) => if tags.get(at) is some(tag) {
        text.add("#{tag}")
      } else {
        if uses[at] > 1 { tags[at] = tags.size + 1 }
        text.add(head_of(tree, nodes[at], tags.get(at)))
        for i, (feature, value) in reverse structure.sorted_arcs(nodes[at]) {
          if i == nodes[at].arcs.size - 1 { rest.push(:plain("]")) }
          rest.push(:value(value))
          rest.push(:plain(if i == 0 { "[{feature}: " } else { ", {feature}: " }))
        }
      }
    }
  }

  text
}

// The root has a use of its own, so it's shared if any arc leads to it.
fn count_uses(nodes: [Node]) -> List<Int> {
  var uses = List.filled(nodes.size, 0)
  uses[root] = 1
  for node in nodes {
    for _, value in node.arcs { uses[value] += 1 }
  }

  uses
}

// What comes before a value's features. The kind `any` is written only if there's nothing else.
fn head_of(tree: Hierarchy, node: Node, tag: Int?) -> Text {
  var words = List<Text>()
  if tag is some(number) { words.push("#{number}") }
  if node.kind.id != any_id or (words.is_empty() and node.arcs.is_empty()) {
    words.push(tree.label(node.kind))
  }

  if words.is_empty() or node.arcs.is_empty() { words.join(" ") } else { words.join(" ") + " " }
}
