// Adds a fact about a path to a draft. Each function claims that it adds just that fact: an overlay
// has the new draft if, and only if, it has the old one and the fact.

import ./hierarchy { Hierarchy, Kind }
import ./meaning { is_closed, only_grew, walk }
import ./names { features_of, is_path }
import ./overlay { Overlay }
import ./solver { Draft }
import ./structure { Node, root }

pub type BadFact = bad_path(Text) | unknown_kind(Text)

BadFact is Shown {
  fn text(self) -> Text {
    match self {
      :bad_path(path) => "{names.quoted(path)} isn't a valid path"
      :unknown_kind(kind) => "there is no kind named {kind}"
    }
  }
}

pub fn add_kind(tree: Hierarchy, edit draft: Draft, path: Str, kind: Kind) fails BadFact {
  claim only_grew(tree, (old draft).nodes, draft.nodes)
  claim succeeds == is_path(path)
  claim every overlay: Overlay {
    if succeeds {
      draft.is_in(tree, overlay)
        == ((old draft).is_in(tree, overlay) and has_kind(tree, overlay, path, kind))
    }
  }

  node = reach(tree, edit draft, path)
  spec before = draft
  draft.add_kind(node, kind)
  proof solver.adding_a_kind(tree, before, features_of(path), node, kind, draft)
}

pub fn share(tree: Hierarchy, edit draft: Draft, path: Str, other_path: Str) fails BadFact {
  claim only_grew(tree, (old draft).nodes, draft.nodes)
  claim succeeds == (is_path(path) and is_path(other_path))
  claim every overlay: Overlay {
    if succeeds {
      draft.is_in(tree, overlay)
        == ((old draft).is_in(tree, overlay) and are_shared(overlay, path, other_path))
    }
  }

  node = reach(tree, edit draft, path)
  spec halfway = draft
  other = reach(tree, edit draft, other_path)
  spec before = draft
  draft.share(node, other)
  proof meaning.growing_keeps_walk(tree, halfway.nodes, before.nodes, features_of(path))
  proof solver.adding_a_sharing(tree, before, features_of(path), features_of(other_path), draft)
}

pub fn add_part(tree: Hierarchy, edit draft: Draft, path: Str, part: [Node]) fails BadFact {
  proved require is_closed(part)
  claim only_grew(tree, (old draft).nodes, draft.nodes)
  claim succeeds == is_path(path)
  claim every overlay: Overlay {
    if succeeds {
      draft.is_in(tree, overlay)
        == ((old draft).is_in(tree, overlay) and has_part(tree, overlay, path, part))
    }
  }

  node = reach(tree, edit draft, path)
  spec before = draft
  draft.add_structure(node, part)
  proof solver.adding_a_part(tree, before, features_of(path), node, part, draft)
}

// Returns the node at a path, adding whatever part of the path is new.
fn reach(tree: Hierarchy, edit draft: Draft, path: Str) -> Size fails BadFact {
  spec features = features_of(path)
  claim only_grew(tree, (old draft).nodes, draft.nodes)
  claim succeeds == is_path(path)
  claim if succeeds { walk(draft.nodes, root, features) == result }
  claim every overlay: Overlay {
    if succeeds {
      draft.is_in(tree, overlay)
        == ((old draft).is_in(tree, overlay) and overlay.node_at(features) is not none)
    }
  }

  parsed = names.parse_path(path) else fail :bad_path(path)
  var node = root
  for done, feature in parsed {
    invariant done <= features.size and walk(draft.nodes, root, features[..done]) == node

    spec before = draft
    spec owner = node
    node = draft.value_of(node, feature)
    proof solver.adding_a_feature(tree, before, features[..done], owner, feature, draft)
    proof meaning.growing_keeps_walk(tree, before.nodes, draft.nodes, features[..done])
  }

  node
}

pub spec fn has_kind(tree: Hierarchy, overlay: Overlay, path: Str, kind: Kind) -> Bool {
  overlay.node_at(features_of(path)) is some(node) and overlay.has_kind(tree, node, kind)
}

pub spec fn are_shared(overlay: Overlay, path: Str, other_path: Str) -> Bool {
  overlay.node_at(features_of(path)) is some(node)
    and overlay.node_at(features_of(other_path)) == node
}

pub spec fn has_part(tree: Hierarchy, overlay: Overlay, path: Str, part: [Node]) -> Bool {
  overlay.node_at(features_of(path)) is some(node) and overlay.has_at(tree, node, part)
}
