// What each change to a draft means. An overlay has the new draft just when it has the old one and
// the one fact that was added.
part of solver

spec fn is_with_feature(before: Draft, node: Size, feature: Str, after: Draft) -> Bool {
  size = before.nodes.size
  if node >= size { return false }
  if before.nodes[node].arcs.has(feature) { return identical(after, before) }
  after.shared == before.shared
    and after.nodes.size == size + 1
    and after.nodes[size].arcs.is_empty()
    and after.nodes[size].kind == Kind { id: any_id }
    and after.nodes[node].kind == before.nodes[node].kind
    and after.nodes[node].arcs.get(feature) is some(added)
    and added == size
    and (every name, value in after.nodes[node].arcs {
      name == feature or before.nodes[node].arcs.get(name) == value
    })
    and (every name, value in before.nodes[node].arcs { after.nodes[node].arcs.get(name) == value })
    and every at in 0..size { at == node or identical(after.nodes[at], before.nodes[at]) }
}

spec fn is_with_kind(before: Draft, node: Size, kind: Kind, after: Draft) -> Bool {
  size = before.nodes.size
  if node >= size { return false }
  if before.nodes[node].kind == (Kind { id: any_id }) {
    after.shared == before.shared and after.nodes.size == size and every at in 0..size {
      identical(after.nodes[at].arcs, before.nodes[at].arcs)
        and after.nodes[at].kind == if at == node { kind } else { before.nodes[at].kind }
    }
  } else {
    after.shared == before.shared + [(node, size)]
      and after.nodes.size == size + 1
      and after.nodes[size].arcs.is_empty()
      and after.nodes[size].kind == kind
      and every at in 0..size { identical(after.nodes[at], before.nodes[at]) }
  }
}

proof fn image_is_at_path(
  tree: Hierarchy,
  draft: Draft,
  path: [Str],
  node: Size,
  overlay: Overlay,
) {
  require walk(draft.nodes, root, path) == node
  claim every image: List<Size> {
    if draft.maps_into(tree, overlay, image) {
      node < image.size and overlay.node_at(path) == image[node]
    }
  } by {
    meaning.image_keeps_walk(draft.nodes, overlay.nodes, image, path)
  }
}

pub proof fn adding_a_feature(
  tree: Hierarchy,
  before: Draft,
  path: [Str],
  node: Size,
  feature: Str,
  after: Draft,
) {
  require walk(before.nodes, root, path) == node, is_with_feature(before, node, feature, after)
  claim every overlay: Overlay {
    after.is_in(tree, overlay)
      == (before.is_in(tree, overlay) and overlay.node_at(path + [feature]) is not none)
  } by {
    prove (path + [feature])[..path.size] == path
    image_is_at_path(tree, before, path, node, overlay)
    prove every image: List<Size> {
      if after.maps_into(tree, overlay, image) {
        before.is_in(tree, overlay) and overlay.node_at(path + [feature]) is not none
      }
    } by {
      dropping_a_feature(tree, before, node, feature, after, overlay, image)
    }

    prove every image: List<Size> {
      if before.maps_into(tree, overlay, image)
          and overlay.node_at(path + [feature]) is some(value) {
        before.nodes[node].arcs.has(feature) or after.maps_into(tree, overlay, image + [value])
      }
    }
  }
}

proof fn dropping_a_feature(
  tree: Hierarchy,
  before: Draft,
  node: Size,
  feature: Str,
  after: Draft,
  overlay: Overlay,
  image: [Size],
) {
  require is_with_feature(before, node, feature, after), after.maps_into(tree, overlay, image)
  claim before.maps_into(tree, overlay, image[..before.nodes.size])
  claim overlay.nodes[image[node]].arcs.get(feature) is some(value) and value < overlay.nodes.size
}

pub proof fn adding_a_kind(
  tree: Hierarchy,
  before: Draft,
  path: [Str],
  node: Size,
  kind: Kind,
  after: Draft,
) {
  require walk(before.nodes, root, path) == node, is_with_kind(before, node, kind, after)
  claim every overlay: Overlay {
    after.is_in(tree, overlay)
      == (before.is_in(tree, overlay)
        and overlay.node_at(path) is some(at)
        and overlay.has_kind(tree, at, kind))
  } by {
    image_is_at_path(tree, before, path, node, overlay)
    prove every image: List<Size> {
      if after.maps_into(tree, overlay, image) {
        before.maps_into(tree, overlay, image[..before.nodes.size])
          and overlay.has_kind(tree, image[node], kind)
      }
    }

    prove every image: List<Size> {
      if before.maps_into(tree, overlay, image) and overlay.has_kind(tree, image[node], kind) {
        if after.nodes.size == image.size {
          after.maps_into(tree, overlay, image)
        } else {
          after.maps_into(tree, overlay, image + [image[node]])
        }
      }
    }
  }
}

pub proof fn adding_a_sharing(
  tree: Hierarchy,
  before: Draft,
  path: [Str],
  other_path: [Str],
  after: Draft,
) {
  require identical(after.nodes, before.nodes)
  require walk(before.nodes, root, path) is some(node)
    and walk(before.nodes, root, other_path) is some(other)
    and after.shared == before.shared + [(node, other)]
  claim every overlay: Overlay {
    after.is_in(tree, overlay)
      == (before.is_in(tree, overlay) and overlay.node_at(path) == overlay.node_at(other_path))
  } by {
    image_is_at_path(tree, before, path, walk(before.nodes, root, path) else root, overlay)
  }
}

pub proof fn adding_a_part(
  tree: Hierarchy,
  before: Draft,
  path: [Str],
  node: Size,
  part: [Node],
  after: Draft,
) {
  require walk(before.nodes, root, path) == node,
    is_closed(part),
    is_appended(before.nodes, part, after.nodes)
  require after.shared == before.shared + [(node, before.nodes.size)]
  claim every overlay: Overlay {
    after.is_in(tree, overlay)
      == (before.is_in(tree, overlay)
        and overlay.node_at(path) is some(at)
        and overlay.has_at(tree, at, part))
  } by {
    size = before.nodes.size
    image_is_at_path(tree, before, path, node, overlay)
    prove every image: List<Size> {
      if after.maps_into(tree, overlay, image) {
        before.maps_into(tree, overlay, image[..size]) and overlay.has_at(tree, image[node], part)
      }
    } by {
      splitting_in_overlay(tree, before.nodes, part, after.nodes, overlay, image)
    }

    prove every first: List<Size>, second: List<Size> {
      if before.maps_into(tree, overlay, first)
          and overlay.allows(tree, part, second)
          and second[root] == first[node] {
        after.maps_into(tree, overlay, first + second)
      }
    } by {
      splitting_in_overlay(tree, before.nodes, part, after.nodes, overlay, first + second)
    }
  }
}
