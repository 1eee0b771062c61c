// Combines partial descriptions: open, typed feature structures whose paths can share a value.

pub module

import scan
import ./src/hierarchy { Hierarchy }
import ./src/names
import ./src/notation
import ./src/solver { Draft }
import ./src/structure { Node, Place, root }

pub type Declaration = hierarchy.Declaration
pub type BadDeclaration = hierarchy.BadDeclaration
pub type Requirement = hierarchy.Requirement
pub type Clash = solver.Clash
pub type ParseError = scan.ParseError

// A tree of kinds. Its root is `any`, and it always has `text`. It's cheap to copy.
// Descriptions can only be combined or compared if their kinds have the same declarations.
pub type Kinds { tree: Frozen<Hierarchy>, fingerprint: [u8; 32] }

// Declares the kinds, in any order.
pub fn Kinds.new(declarations: [Declaration]) -> Kinds fails BadDeclaration {
  tree = Hierarchy.new(declarations)
  Kinds { fingerprint: tree.fingerprint(), tree: Frozen.of(tree) }
}

// Reads declarations such as `engine; car, van < vehicle [engine: engine];`.
pub fn Kinds.parse(text: Str) -> Kinds fails ParseError | BadDeclaration {
  Kinds.new(notation.read_declarations(text))
}

// What's known about something. No call changes a description: each returns a new one.
pub type Description { kinds: Kinds, nodes: List<Node> }

// A description prints on one line, in the form that `describe` reads.
Description is Shown {
  fn text(self) -> Text { notation.write_description(@kinds.tree.value, @nodes) }
}

// Reads a description such as `car [body: #paint red, trim: #paint, name: "Comet"]`. It fails with
// a Clash if the text contradicts itself, or what its kinds require.
pub fn Kinds.describe(self, text: Str) -> Description fails ParseError | Clash {
  @solve(notation.read_description(@tree.value, text))
}

fn Kinds.solve(self, draft: Draft) -> Description fails Clash {
  Description { kinds: self, nodes: solver.solve(@tree.value, draft).nodes }
}

// Whether two descriptions can be used together. Comparing the trees would take as long as most
// unifications do, so this compares their fingerprints.
pub fn Description.has_same_kinds(self, other: Description) -> Bool {
  @kinds.fingerprint == other.kinds.fingerprint
}

// Returns the least specific description that satisfies both, or fails with a path where they
// clash.
pub fn Description.unify(self, other: Description) -> Description fails Clash {
  require @has_same_kinds(other)

  var draft = Draft { nodes: @nodes }
  draft.add_structure(root, other.nodes)
  @kinds.solve(draft)
}

// The name of the kind at a path, or none if the description doesn't have that path. A path is its
// features joined by dots, as in "engine.power", and "" is the whole description. A feature that's
// required is there even if nobody mentioned it.
pub fn Description.kind_at(self, path: Str) -> Text? {
  @kinds.tree.name((try @locate(path)).kind.id)
}

// The text at a path, if its value is one particular text.
pub fn Description.text_at(self, path: Str) -> Text? { (try @locate(path)).kind.text }

// The features of the value at a path, stated or required, in alphabetical order.
pub fn Description.features_at(self, path: Str) -> List<Text>? {
  place = try @locate(path)
  var features = @kinds.tree.required_features(place.kind.id)
  if place.implied.is_empty() { features.extend(@nodes[place.node].arcs.keys()) }
  features.keys().sorted()
}

// Whether two paths lead to one value, and not just to values that are alike.
pub fn Description.shares(self, path: Str, other_path: Str) -> Bool {
  @locate(path) is some(place) and @locate(other_path) == place
}

// The description of the value at a path. It no longer shares anything with the rest.
pub fn Description.at(self, path: Str) -> Description? {
  Description { kinds: @kinds, nodes: structure.part_at(@nodes, try @locate(path)) }
}

fn Description.locate(self, path: Str) -> Place? {
  structure.locate(@kinds.tree.value, @nodes, names.features_of(path))
}
