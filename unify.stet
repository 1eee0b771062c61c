// Combines partial descriptions: open, typed feature structures whose paths can share a value.

pub module

import ./src/hierarchy { Hierarchy }

pub type Declaration = hierarchy.Declaration
pub type BadDeclaration = hierarchy.BadDeclaration
pub type Requirement = hierarchy.Requirement

// A tree of kinds. Its root is `any`, and it always has `text`. It's cheap to copy.
pub type Kinds { tree: Frozen<Hierarchy> }

// Declares the kinds, in any order.
pub fn Kinds.new(declarations: [Declaration]) -> Kinds fails BadDeclaration {
  Kinds { tree: Frozen.of(Hierarchy.new(declarations)) }
}
