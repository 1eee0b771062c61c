// The definitions that the claims about structures are written in. None of them is compiled, and
// none calls the code that it's used to judge.

part proofs/meaning

import ./hierarchy { Hierarchy, Kind }
import ./structure { Node, root }

pub spec fn is_valid(tree: Hierarchy, nodes: [Node]) -> Bool {
  is_closed(nodes) and meets_requirements(tree, nodes)
}

pub spec fn is_complete(tree: Hierarchy, nodes: [Node]) -> Bool {
  is_valid(tree, nodes) and obeys_constraints(tree, nodes)
}

// Each stored value has the pattern of its kind, and of every kind above that.
pub spec fn obeys_constraints(tree: Hierarchy, nodes: [Node]) -> Bool {
  opaque

  every at: Size, id: Size {
    if at < nodes.size and tree.brings(nodes[at].kind, id) {
      embeds_at(tree, tree.pattern_of(id), nodes, at)
    }
  }
}

// Each node but the root is the value of a feature of an earlier one.
pub spec fn is_connected(nodes: [Node]) -> Bool {
  opaque

  every at in 1..nodes.size { has_owner(nodes, at, at) }
}

pub spec fn has_owner(nodes: [Node], count: Int, at: Int) -> Bool {
  any owner in 0..min(count, nodes.size) {
    any _, value in nodes[owner].arcs { value == at }
  }
}

// There's a root, and every arc leads to a node.
pub spec fn is_closed(nodes: [Node]) -> Bool {
  nodes.size > 0 and every node in nodes { stays_below(node.arcs, nodes.size) }
}

pub spec fn stays_below(arcs: Map<Text, Size>, size: Int) -> Bool {
  every _, value in arcs { value < size }
}

// Each stored feature's value is of the kind that its owner requires.
pub spec fn meets_requirements(tree: Hierarchy, nodes: [Node]) -> Bool {
  every node in nodes {
    every feature, value in node.arcs {
      if tree.requirement(node.kind.id, feature) is some(id) {
        value < nodes.size and tree.is_within(nodes[value].kind, Kind { id })
      }
    }
  }
}

// `image` gives each node of `from` a node of `to`, which has all of its features, leading to the
// images of their values. A node has just one image, so whatever `from` shares, `to` shares.
pub spec fn keeps_arcs(from: [Node], to: [Node], image: [Size]) -> Bool {
  image.size == from.size and every at in 0..from.size {
    image[at] < to.size and carries(from[at].arcs, to[image[at]].arcs, image)
  }
}

pub spec fn carries(from: Map<Text, Size>, to: Map<Text, Size>, image: [Size]) -> Bool {
  every feature, value in from { value < image.size and to.get(feature) == image[value] }
}

// Each node's image is of that node's kind.
pub spec fn keeps_kinds(tree: Hierarchy, from: [Node], to: [Node], image: [Size]) -> Bool {
  image.size == from.size and every at in 0..from.size {
    image[at] < to.size and tree.is_within(to[image[at]].kind, from[at].kind)
  }
}

// The nodes and the arcs are the same, and each kind is at least as narrow.
pub spec fn only_narrowed(tree: Hierarchy, before: [Node], after: [Node]) -> Bool {
  after.size == before.size and every at in 0..before.size {
    identical(after[at].arcs, before[at].arcs) and tree.is_within(after[at].kind, before[at].kind)
  }
}

// `to` is a valid structure that has everything in `from`.
pub spec fn allows(tree: Hierarchy, from: [Node], to: [Node], image: [Size]) -> Bool {
  meets_requirements(tree, to)
    and keeps_arcs(from, to, image)
    and keeps_kinds(tree, from, to, image)
}

// `to` stores every path of `from`, with a kind that's at least as narrow, and has every sharing.
pub spec fn embeds(tree: Hierarchy, from: [Node], to: [Node]) -> Bool {
  any image: List<Size> { is_embedding(tree, from, to, image) }
}

// The same, starting from any node of `to`.
pub spec fn embeds_at(tree: Hierarchy, from: [Node], to: [Node], node: Size) -> Bool {
  opaque

  any image: List<Size> { is_embedding_at(tree, from, to, image, node) }
}

pub spec fn is_embedding_at(
  tree: Hierarchy,
  from: [Node],
  to: [Node],
  image: [Size],
  node: Size,
) -> Bool {
  keeps_arcs(from, to, image) and keeps_kinds(tree, from, to, image) and image.get(root) == node
}

pub spec fn builds_on(tree: Hierarchy, before: [Node], after: [Node]) -> Bool {
  is_complete(tree, after) and embeds(tree, before, after)
}

pub spec fn is_embedding(tree: Hierarchy, from: [Node], to: [Node], image: [Size]) -> Bool {
  keeps_arcs(from, to, image) and keeps_kinds(tree, from, to, image) and image.get(root) == root
}

// Each node is where it was, with all the arcs that it had and a kind that's at least as narrow.
pub spec fn only_grew(tree: Hierarchy, before: [Node], after: [Node]) -> Bool {
  after.size >= before.size and every at in 0..before.size {
    tree.is_within(after[at].kind, before[at].kind)
      and every feature, value in before[at].arcs { after[at].arcs.get(feature) == value }
  }
}

// Where a path ends: the last stored node on it, the implied features after that, and their kind.
pub spec data End { node: Size, implied: List<Text>, kind: Kind }

// What a structure says about a path from one of its nodes.
pub spec fn follow(tree: Hierarchy, nodes: [Node], start: Size, path: [Str]) -> End? {
  feature = path.last()
    else return End { node: start, implied: [], kind: (try nodes.get(start)).kind }
  end = try follow(tree, nodes, start, path[..path.size - 1])
  if end.implied.is_empty() and (try nodes.get(end.node)).arcs.get(feature) is some(value) {
    return End { node: value, implied: [], kind: (try nodes.get(value)).kind }
  }

  id = try tree.requirement(end.kind.id, feature)
  End { node: end.node, implied: end.implied + [feature], kind: Kind { id } }
}

// A path of any length, for an `every` or an `any` to range over.
pub spec data Route { path: List<Text> }

pub spec fn Route.then(self, feature: Str) -> Route {
  claim result.path.last() == feature and result.path[..@path.size] == @path

  Route { path: @path + [feature] }
}

// `specific` says all that `general` does. Unlike `embeds`, this goes by what a reader finds, so it
// makes no difference whether a required feature is stored.
pub spec fn subsumes(tree: Hierarchy, general: [Node], specific: [Node]) -> Bool {
  opaque

  every one: Route, other: Route { keeps_path(tree, general, specific, one.path, other.path) }
}

// If `from` has the path, so does `to`, with a kind that's at least as narrow. If `from` shares it
// with the other path, so does `to`.
pub spec fn keeps_path(
  tree: Hierarchy,
  from: [Node],
  to: [Node],
  path: [Str],
  other: [Str],
) -> Bool {
  if follow(tree, from, root, path) is some(end) {
    follow(tree, to, root, path) is some(kept)
      and tree.is_within(kept.kind, end.kind)
      and if follow(tree, from, root, other) == end { follow(tree, to, root, other) == kept }
  }
}

// The node that a path leads to, if each of its features is stored.
pub spec fn walk(nodes: [Node], start: Size, path: [Str]) -> Size? {
  feature = path.last() else return start
  owner = try walk(nodes, start, path[..path.size - 1])
  (try nodes.get(owner)).arcs.get(feature)
}

// A path from the root ends at a node, or passes through it.
pub spec fn visits(nodes: [Node], path: [Str], node: Size) -> Bool {
  walk(nodes, root, path) == node
    or (not path.is_empty() and visits(nodes, path[..path.size - 1], node))
}

// Some path leads from a node back to itself.
pub spec fn has_cycle_at(nodes: [Node], node: Size) -> Bool {
  opaque

  any route: Route {
    not route.path.is_empty() and walk(nodes, node, route.path) == node
  }
}

// `after` may store some features that `before` only implies, but it says nothing new.
pub spec fn is_spelled_out(tree: Hierarchy, before: [Node], after: [Node]) -> Bool {
  builds_on(tree, before, after) and subsumes(tree, after, before)
}
