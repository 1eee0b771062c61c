// Combines partial descriptions: open, typed feature structures whose paths can share a value.

pub module

import scan
import ./src/hierarchy { Hierarchy }
import ./src/notation
import ./src/solver { Draft }
import ./src/structure { Node }

pub type Declaration = hierarchy.Declaration
pub type BadDeclaration = hierarchy.BadDeclaration
pub type Requirement = hierarchy.Requirement
pub type Clash = solver.Clash
pub type ParseError = scan.ParseError

// A tree of kinds. Its root is `any`, and it always has `text`. It's cheap to copy.
pub type Kinds { tree: Frozen<Hierarchy> }

// Declares the kinds, in any order.
pub fn Kinds.new(declarations: [Declaration]) -> Kinds fails BadDeclaration {
  Kinds { tree: Frozen.of(Hierarchy.new(declarations)) }
}

// Reads declarations such as `engine; car, van < vehicle [engine: engine];`.
pub fn Kinds.parse(text: Str) -> Kinds fails ParseError | BadDeclaration {
  Kinds.new(notation.read_declarations(text))
}

// What's known about something. No call changes a description: each returns a new one.
pub type Description { kinds: Kinds, nodes: List<Node> }

// A description prints on one line, in the form that `describe` reads.
Description is Shown {
  fn text(self) -> Text { notation.write_description(@kinds.tree.value, @nodes) }
}

// Reads a description such as `car [body: #paint red, trim: #paint, name: "Comet"]`. It fails with
// a Clash if the text contradicts itself, or what its kinds require.
pub fn Kinds.describe(self, text: Str) -> Description fails ParseError | Clash {
  @solve(notation.read_description(@tree.value, text))
}

fn Kinds.solve(self, draft: Draft) -> Description fails Clash {
  Description { kinds: self, nodes: solver.solve(@tree.value, draft).nodes }
}
