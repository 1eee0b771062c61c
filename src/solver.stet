// Finds the least specific structure that has everything in a draft. Parsing, building and unifying
// all come down to this.
//
// Kinds never make two paths share a value, so it takes two passes. The first merges nodes, and
// can't fail. The second gives each merged node the kinds of all the nodes that went into it.

import graph { UnionFind }
import ./hierarchy { Hierarchy, Kind, any_id }
import ./meaning { is_closed, is_valid, stays_below }
import ./structure { Node }

// Nodes whose kinds needn't agree with what their parents require, and pairs of them that have to
// become one. The first node is the root.
pub type Draft { pub readonly nodes: List<Node>, pub readonly shared: List<(Size, Size)> = [] }
  claim is_closed(@nodes)
  claim are_below(@shared, @nodes.size)

// A structure, and the node of it that each node of a draft became.
pub data Solution { nodes: List<Node>, image: List<Size> }

// The value at `path` would have to be of two kinds at once. The path's features are joined by
// dots, and the root's path is empty.
pub data Clash { path: Text, one: Text, other: Text }

Clash is Shown {
  fn text(self) -> Text {
    place: Str = if @path.is_empty() { "the whole description" } else { @path }
    "{place} can't be both {@one} and {@other}"
  }
}

// A draft that says nothing yet.
pub fn Draft.new() -> Draft { Draft { nodes: [Node { kind: Kind { id: any_id } }] } }

// A draft that says what a structure does.
pub fn Draft.of(take nodes: List<Node>) -> Draft {
  proved require is_closed(nodes)

  Draft { nodes }
}

// Says that two nodes are one.
pub fn Draft.share(edit self, node: Size, other: Size) {
  require node < @nodes.size, other < @nodes.size

  @shared.push((node, other))
}

// Returns the node of a feature's value, which is added if it's new.
pub fn Draft.value_of(edit self, node: Size, feature: Str) -> Size {
  if @nodes[node].arcs.get(feature) is some(value) { return value }
  value = @nodes.size
  @nodes.push(Node { kind: Kind { id: any_id } })
  @nodes[node].arcs[feature] = value
  value
}

// Says that a node is of a kind, as well as any that it was given before.
pub fn Draft.add_kind(edit self, node: Size, take kind: Kind) {
  if @nodes[node].kind.id == any_id {
    @nodes[node].kind = kind
  } else {
    @shared.push((node, @nodes.size))
    @nodes.push(Node { kind })
  }
}

// Says that a node has everything in another structure.
pub fn Draft.add_structure(edit self, node: Size, nodes: [Node]) {
  require node < @nodes.size
  proved require is_closed(nodes)

  offset = @nodes.size
  @shared.push((node, offset))
  for at, added in nodes {
    invariant @nodes.size == offset + at
    invariant every done in @nodes { stays_below(done.arcs, offset + nodes.size) }

    @nodes.push(shifted(added, offset))
  }
}

fn shifted(take node: Node, offset: Size) -> Node {
  claim result.kind == (old node).kind
  claim every feature, value in (old node).arcs { result.arcs.get(feature) == value + offset }
  claim every feature, value in result.arcs { (old node).arcs.get(feature) == value - offset }

  for _, edit value in node.arcs { value += offset }
  node
}

pub fn solve(tree: Hierarchy, draft: Draft) -> Solution fails Clash {
  claim if succeeds { is_valid(tree, result.nodes) }

  var solution = renumber(merge(draft))
  for at, node in draft.nodes {
    invariant is_valid(tree, solution.nodes)

    structure.narrow(tree, edit solution.nodes, solution.image[at], node.kind) catch conflict {
      fail Clash {
        path: structure.path_to(solution.nodes, conflict.node).join("."),
        one: tree.label(conflict.kind),
        other: tree.label(conflict.demanded),
      }
    }
  }

  solution
}

// Sets of nodes that are being merged. The smallest node of each set holds the set's arcs.
// `pending` has the pairs that still have to be merged.
type Merger { sets: UnionFind, arcs: List<Map<Text, Size>>, pending: List<(Size, Size)> }

// Merges each shared pair, and then the values of the features that they both have, and so on.
fn merge(draft: Draft) -> Merger {
  claim result.arcs.size == draft.nodes.size

  var merger = Merger {
    sets: UnionFind.new(),
    arcs: draft.nodes.map(node => node.arcs),
    pending: draft.shared,
  }

  while merger.pending.pop() is some((left, right)) { merger.join(left, right) }
  merger
}

fn Merger.join(edit self, left: Size, right: Size) {
  one = @sets.find(left)
  other = @sets.find(right)
  if not @sets.union(one, other) { return }

  kept = min(one, other)
  var moved = replace(edit @arcs[max(one, other)], Map())

  // Moving the smaller map keeps a long run of merges from taking quadratic time.
  if moved.size > @arcs[kept].size { swap(edit moved, edit @arcs[kept]) }
  for feature, value in moved {
    if @arcs[kept].get(feature) is some(existing) {
      @pending.push((existing, value))
    } else {
      @arcs[kept][feature] = value
    }
  }
}

// Makes one node of each set, with no kind yet. They keep their order, so the root stays first.
fn renumber(take merger: Merger) -> Solution {
  claim if (old merger).arcs.size > 0 { is_closed(result.nodes) }
  claim every node in result.nodes { node.kind == Kind { id: any_id } }

  var nodes = List<Node>(), image = List<Size>()
  for at, smallest in merger.sets.labels(merger.arcs.size) {
    if smallest == at {
      image.push(nodes.size)
      nodes.push(Node { kind: Kind { id: any_id }, arcs: replace(edit merger.arcs[at], Map()) })
    } else {
      image.push(image[smallest])
    }
  }

  for edit node in nodes { redirect(edit node.arcs, image) }
  Solution { nodes, image }
}

fn redirect(edit arcs: Map<Text, Size>, image: [Size]) {
  claim every feature, value in old arcs {
    value < image.size and arcs.get(feature) == image[value]
  }

  claim every feature, value in arcs {
    (old arcs).get(feature) is some(was) and image.get(was) == value
  }

  for _, edit value in arcs { value = image[value] }
}

spec fn are_below(pairs: [(Size, Size)], size: Int) -> Bool {
  every pair in pairs { pair.0 < size and pair.1 < size }
}
