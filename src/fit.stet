// What it means that no default that fits is left out. None of it is compiled, and none of it calls
// the code that applies defaults.

part proofs/fit

import ./hierarchy { Hierarchy, Kind }
import ./meaning { Route, builds_on, embeds, follow, is_closed, is_valid, walk }
import ./structure { Node, root }

// Take any structure, `more`, that obeys its kinds and has all of the result. If it has a kind or a
// sharing of the defaults, on paths that they apply to, then the result already had it.
pub spec fn leaves_out_nothing(tree: Hierarchy, defaults: [Node], fitted: [Node]) -> Bool {
  opaque

  every more: List<Node>, route: Route {
    if builds_on(tree, fitted, more)
        and not is_excused(tree, defaults, more, route)
        and applies_to(tree, defaults, more, route) {
      lacks_nothing_at(tree, defaults, fitted, more, route)
    }
  }
}

// A path only goes without its defaults if it reaches a default value that may be cut short.
pub spec fn is_excused(tree: Hierarchy, defaults: [Node], more: [Node], route: Route) -> Bool {
  opaque

  any source: Size {
    meaning.visits(defaults, route.path, source) and may_be_cut(tree, defaults, more, source)
  }
}

// There's no excuse for cutting a cycle short if the defaults all fit together.
pub spec fn may_be_cut(tree: Hierarchy, defaults: [Node], more: [Node], source: Size) -> Bool {
  opaque

  may_fit_forever(tree, defaults, source) and not embeds(tree, defaults, more)
}

// The value is on a cycle, and the defaults have a constraint.
pub spec fn may_fit_forever(tree: Hierarchy, defaults: [Node], source: Size) -> Bool {
  meaning.has_cycle_at(defaults, source)
    and any node in defaults { not tree.pattern_of(node.kind.id).is_empty() }
}

pub spec fn lacks_nothing_at(
  tree: Hierarchy,
  defaults: [Node],
  fitted: [Node],
  more: [Node],
  route: Route,
) -> Bool {
  (every kind: Kind {
    if has_kind(tree, defaults, route, kind) and has_kind(tree, more, route, kind) {
      has_kind(tree, fitted, route, kind)
    }
  })
    and every other: Route {
      if not is_excused(tree, defaults, more, other)
          and applies_to(tree, defaults, more, other)
          and shares(defaults, route, other)
          and shares(more, route, other) {
        shares(fitted, route, other)
      }
    }
}

// The defaults spell out the path, and `nodes` takes each feature along it.
pub spec fn applies_to(tree: Hierarchy, defaults: [Node], nodes: [Node], route: Route) -> Bool {
  decreases route.path.size

  feature = route.path.last() else return true
  owner = Route { path: route.path[..route.path.size - 1] }
  applies_to(tree, defaults, nodes, owner) and takes_feature(tree, defaults, nodes, owner, feature)
}

// A default feature that its owner's kind requires only applies to a value of that kind, or of one
// above it that requires it too. Any other applies whatever the kind.
pub spec fn takes_feature(
  tree: Hierarchy,
  defaults: [Node],
  nodes: [Node],
  owner: Route,
  feature: Str,
) -> Bool {
  node_at(defaults, owner) is some(source)
    and source.arcs.has(feature)
    and (tree.requirement(source.kind.id, feature) is none or any kind: Kind {
      tree.is_within(source.kind, kind)
        and tree.requirement(kind.id, feature) is not none
        and has_kind(tree, nodes, owner, kind)
    })
}

pub spec fn has_kind(tree: Hierarchy, nodes: [Node], route: Route, kind: Kind) -> Bool {
  node_at(nodes, route) is some(node) and tree.is_within(node.kind, kind)
}

pub spec fn shares(nodes: [Node], one: Route, other: Route) -> Bool {
  walk(nodes, root, one.path) is some(at)
    and at < nodes.size
    and walk(nodes, root, other.path) == at
}

pub spec fn node_at(nodes: [Node], route: Route) -> Node? {
  nodes.get(try walk(nodes, root, route.path))
}
