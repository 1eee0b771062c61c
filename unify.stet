// Combines partial descriptions: open, typed feature structures whose paths can share a value.

pub module

import scan
import ./src/hierarchy { Hierarchy }
import ./src/notation
import ./src/solver { Draft }
import ./src/structure { Node, root }

pub type Declaration = hierarchy.Declaration
pub type BadDeclaration = hierarchy.BadDeclaration
pub type Requirement = hierarchy.Requirement
pub type Clash = solver.Clash
pub type ParseError = scan.ParseError

// A tree of kinds. Its root is `any`, and it always has `text`. It's cheap to copy.
// Descriptions can only be combined or compared if their kinds have the same declarations.
pub type Kinds { tree: Frozen<Hierarchy>, fingerprint: [u8; 32] }

// Declares the kinds, in any order.
pub fn Kinds.new(declarations: [Declaration]) -> Kinds fails BadDeclaration {
  tree = Hierarchy.new(declarations)
  Kinds { fingerprint: tree.fingerprint(), tree: Frozen.of(tree) }
}

// Reads declarations such as `engine; car, van < vehicle [engine: engine];`.
pub fn Kinds.parse(text: Str) -> Kinds fails ParseError | BadDeclaration {
  Kinds.new(notation.read_declarations(text))
}

// What's known about something. No call changes a description: each returns a new one.
pub type Description { kinds: Kinds, nodes: List<Node> }

// A description prints on one line, in the form that `describe` reads.
Description is Shown {
  fn text(self) -> Text { notation.write_description(@kinds.tree.value, @nodes) }
}

// Reads a description such as `car [body: #paint red, trim: #paint, name: "Comet"]`. It fails with
// a Clash if the text contradicts itself, or what its kinds require.
pub fn Kinds.describe(self, text: Str) -> Description fails ParseError | Clash {
  @solve(notation.read_description(@tree.value, text))
}

fn Kinds.solve(self, draft: Draft) -> Description fails Clash {
  Description { kinds: self, nodes: solver.solve(@tree.value, draft).nodes }
}

// Whether two descriptions can be used together. Comparing the trees would take as long as most
// unifications do, so this compares their fingerprints.
pub fn Description.has_same_kinds(self, other: Description) -> Bool {
  @kinds.fingerprint == other.kinds.fingerprint
}

// Returns the least specific description that satisfies both, or fails with a path where they
// clash.
pub fn Description.unify(self, other: Description) -> Description fails Clash {
  require @has_same_kinds(other)

  var draft = Draft { nodes: @nodes }
  draft.add_structure(root, other.nodes)
  @kinds.solve(draft)
}
