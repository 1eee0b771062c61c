// Combines partial descriptions: open, typed feature structures whose paths can share a value.

pub module

import scan
import ./src/hierarchy { Hierarchy }
import ./src/notation

pub type Declaration = hierarchy.Declaration
pub type BadDeclaration = hierarchy.BadDeclaration
pub type Requirement = hierarchy.Requirement
pub type ParseError = scan.ParseError

// A tree of kinds. Its root is `any`, and it always has `text`. It's cheap to copy.
pub type Kinds { tree: Frozen<Hierarchy> }

// Declares the kinds, in any order.
pub fn Kinds.new(declarations: [Declaration]) -> Kinds fails BadDeclaration {
  Kinds { tree: Frozen.of(Hierarchy.new(declarations)) }
}

// Reads declarations such as `engine; car, van < vehicle [engine: engine];`.
pub fn Kinds.parse(text: Str) -> Kinds fails ParseError | BadDeclaration {
  Kinds.new(notation.read_declarations(text))
}
