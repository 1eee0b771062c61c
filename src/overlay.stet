// How the claims say what follows from facts that may contradict each other. No code uses it.
//
// No structure has all of such facts, so a claim about every structure that does would say nothing.
// An overlay lets a value have several kinds at once, and so there's always one that has them all,
// along with what those kinds require and their constraints.
// Something follows from the facts if it's true in every such overlay.

part proofs/overlay

import ./hierarchy { Hierarchy, Kind }
import ./meaning { keeps_arcs }
import ./structure { Node, root }

// `extra` gives some of the nodes more kinds than their own.
pub data Overlay { nodes: List<Node>, extra: List<(Size, Kind)> = [] }

pub spec fn Overlay.has_kind(self, tree: Hierarchy, node: Size, kind: Kind) -> Bool {
  opaque

  node < @nodes.size
    and (tree.is_within(@nodes[node].kind, kind)
      or any it in @extra { it.0 == node and tree.is_within(it.1, kind) })
}

// Each feature's value has what every kind of its owner requires.
pub spec fn Overlay.meets_requirements(self, tree: Hierarchy) -> Bool {
  opaque

  every owner: Size, kind: Kind {
    if owner < @nodes.size and @has_kind(tree, owner, kind) {
      every feature, value in @nodes[owner].arcs {
        if tree.requirement(kind.id, feature) is some(id) { @has_kind(tree, value, Kind { id }) }
      }
    }
  }
}

// Each value has the patterns of all of its kinds.
pub spec fn Overlay.obeys_constraints(self, tree: Hierarchy) -> Bool {
  opaque

  every node: Size, id: Size {
    if not tree.pattern_of(id).is_empty() and @has_kind(tree, node, Kind { id }) {
      @has_pattern(tree, node, tree.pattern_of(id))
    }
  }
}

pub spec fn Overlay.has_pattern(self, tree: Hierarchy, node: Size, pattern: [Node]) -> Bool {
  opaque

  any image: List<Size> { @has_image(tree, pattern, image) and image.get(root) == node }
}

// Each node's image has its arcs and its kind.
pub spec fn Overlay.has_image(self, tree: Hierarchy, from: [Node], image: [Size]) -> Bool {
  keeps_arcs(from, @nodes, image)
    and every at in 0..from.size { @has_kind(tree, image[at], from[at].kind) }
}

pub spec fn Overlay.is_lawful(self, tree: Hierarchy) -> Bool {
  @meets_requirements(tree) and @obeys_constraints(tree)
}

pub spec fn Overlay.allows(self, tree: Hierarchy, from: [Node], image: [Size]) -> Bool {
  @is_lawful(tree) and @has_image(tree, from, image)
}

// It has every path, kind and sharing of a structure, starting from one of its own nodes.
pub spec fn Overlay.has_at(self, tree: Hierarchy, node: Size, from: [Node]) -> Bool {
  any image: List<Size> { @allows(tree, from, image) and image.get(root) == node }
}

// The node that a path leads to.
pub spec fn Overlay.node_at(self, path: [Str]) -> Size? {
  node = try meaning.walk(@nodes, root, path)
  if node < @nodes.size { node } else { none }
}

// The node has both kinds, and neither is within the other.
pub spec fn Overlay.conflicts(self, tree: Hierarchy, node: Size, one: Kind, other: Kind) -> Bool {
  @has_kind(tree, node, one)
    and @has_kind(tree, node, other)
    and not tree.is_within(one, other)
    and not tree.is_within(other, one)
}

pub spec fn Overlay.has_conflict(self, tree: Hierarchy) -> Bool {
  opaque

  any node: Size, one: Kind, other: Kind { @conflicts(tree, node, one, other) }
}

// An overlay can also be a plan, which has the kinds that some nodes are about to be given.
// Narrowing them brings no pattern that the plan didn't foresee, and so they end up obeying all of
// theirs.
pub spec fn Overlay.is_plan_for(self, tree: Hierarchy, nodes: [Node]) -> Bool {
  @obeys_constraints(tree) and @nodes.size == nodes.size and every at in 0..nodes.size {
    identical(@nodes[at].arcs, nodes[at].arcs) and @foresees(tree, at, nodes[at].kind)
  }
}

pub spec fn Overlay.foresees(self, tree: Hierarchy, node: Size, kind: Kind) -> Bool {
  opaque

  every id: Size {
    if tree.brings(kind, id) { @has_kind(tree, node, Kind { id }) }
  }
}
