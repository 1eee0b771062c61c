// Finds the least specific structure that has everything in a draft. Parsing, building and unifying
// all come down to this.
//
// Kinds never make two paths share a value, so it takes two passes. The first merges nodes, and
// can't fail. The second gives each merged node the kinds of all the nodes that went into it.

import graph { UnionFind }
import ./hierarchy { Hierarchy, Kind, any_id }
import ./structure { Node }

// Nodes whose kinds needn't agree with what their parents require, and pairs of them that have to
// become one. The first node is the root.
pub data Draft { nodes: List<Node>, shared: List<(Size, Size)> = [] }

// A structure, and the node of it that each node of a draft became.
pub data Solution { nodes: List<Node>, image: List<Size> }

// The value at `path` would have to be of two kinds at once. The path's features are joined by
// dots, and the root's path is empty.
pub data Clash { path: Text, one: Text, other: Text }

Clash is Shown {
  fn text(self) -> Text {
    place: Str = if @path.is_empty() { "the whole description" } else { @path }
    "{place} can't be both {@one} and {@other}"
  }
}

// A draft that says nothing yet.
pub fn Draft.new() -> Draft { Draft { nodes: [Node { kind: Kind { id: any_id } }] } }

// Returns the node of a feature's value, which is added if it's new.
pub fn Draft.value_of(edit self, node: Size, feature: Str) -> Size {
  if @nodes[node].arcs.get(feature) is some(value) { return value }
  value = @nodes.size
  @nodes.push(Node { kind: Kind { id: any_id } })
  @nodes[node].arcs[feature] = value
  value
}

// Says that a node is of a kind, as well as any that it was given before.
pub fn Draft.add_kind(edit self, node: Size, take kind: Kind) {
  if @nodes[node].kind.id == any_id {
    @nodes[node].kind = kind
  } else {
    @shared.push((node, @nodes.size))
    @nodes.push(Node { kind })
  }
}

// Says that a node has everything in another structure.
pub fn Draft.add_structure(edit self, node: Size, nodes: [Node]) {
  offset = @nodes.size
  @shared.push((node, offset))
  for added in nodes {
    var shifted = copy added
    for _, edit value in shifted.arcs { value += offset }
    @nodes.push(shifted)
  }
}

pub fn solve(tree: Hierarchy, draft: Draft) -> Solution fails Clash {
  var solution = renumber(merge(draft))
  for at, node in draft.nodes {
    structure.narrow(tree, edit solution.nodes, solution.image[at], node.kind) catch conflict {
      fail Clash {
        path: structure.path_to(solution.nodes, conflict.node).join("."),
        one: tree.label(conflict.kind),
        other: tree.label(conflict.demanded),
      }
    }
  }

  solution
}

// Sets of nodes that are being merged. The smallest node of each set holds the set's arcs.
// `pending` has the pairs that still have to be merged.
type Merger { sets: UnionFind, arcs: List<Map<Text, Size>>, pending: List<(Size, Size)> }

// Merges each shared pair, and then the values of the features that they both have, and so on.
fn merge(draft: Draft) -> Merger {
  var merger = Merger {
    sets: UnionFind.new(),
    arcs: draft.nodes.map(node => node.arcs),
    pending: draft.shared,
  }

  while merger.pending.pop() is some((left, right)) { merger.join(left, right) }
  merger
}

fn Merger.join(edit self, left: Size, right: Size) {
  one = @sets.find(left)
  other = @sets.find(right)
  if not @sets.union(one, other) { return }

  kept = min(one, other)
  var moved = replace(edit @arcs[max(one, other)], Map())

  // Moving the smaller map keeps a long run of merges from taking quadratic time.
  if moved.size > @arcs[kept].size { swap(edit moved, edit @arcs[kept]) }
  for feature, value in moved {
    if @arcs[kept].get(feature) is some(existing) {
      @pending.push((existing, value))
    } else {
      @arcs[kept][feature] = value
    }
  }
}

// Makes one node of each set, with no kind yet. They keep their order, so the root stays first.
fn renumber(take merger: Merger) -> Solution {
  var nodes = List<Node>(), image = List<Size>()
  for at, smallest in merger.sets.labels(merger.arcs.size) {
    if smallest == at {
      image.push(nodes.size)
      nodes.push(Node { kind: Kind { id: any_id }, arcs: replace(edit merger.arcs[at], Map()) })
    } else {
      image.push(image[smallest])
    }
  }

  for edit node in nodes {
    for _, edit value in node.arcs { value = image[value] }
  }

  Solution { nodes, image }
}
