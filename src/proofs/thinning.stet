part of thinning

// Whether no other target reaches `target`.
spec fn is_lone(links: [List<Size>], targets: [Size], target: Size) -> Bool {
  every other in targets {
    other == target or not reaches(edges_of(links), other, target)
  }
}

// Whether no node reaches one that's listed before it.
spec fn none_leads_back(links: [List<Size>], nodes: [Size]) -> Bool {
  every later in 0..nodes.size {
    every earlier in 0..later { not reaches(edges_of(links), nodes[later], nodes[earlier]) }
  }
}

// Whether the pinned and chosen nodes cover every target, and none reaches a later chosen one.
spec fn is_sifted(links: [List<Size>], pinned: [Size], targets: [Size], chosen: [Size]) -> Bool {
  is_subset(chosen, targets)
    and (every target in targets { covers(links, pinned + chosen, target) })
    and (every target in chosen { not covers(links, pinned, target) })
    and every later in 0..chosen.size {
      every earlier in 0..later { not reaches(edges_of(links), chosen[earlier], chosen[later]) }
    }
}

// Whether `cut` is `links` without the links from `node`.
spec fn is_cut(cut: [List<Size>], links: [List<Size>], node: Size) -> Bool {
  node < links.size and cut == links.with_item_at(node, [])
}

proof fn covering_is_thinning(
  links: [List<Size>],
  cut: [List<Size>],
  kept: [List<Size>],
  pins: [List<Size>],
  node: Size,
) {
  require is_cut(cut, links, node), is_cut(cut, kept, node)
  require pins.size == links.size, is_subset(edges_of(pins), edges_of(links))
  require is_subset(pins[node], kept[node]), is_subset(kept[node], links[node])
  require every target in links[node] { covers(cut, kept[node], target) }
  claim is_thinning(links, pins, kept)

  reach.subset_reaches(edges_of(cut), edges_of(kept))
  prove every edge in edges_of(links) { reaches(edges_of(kept), edge.0, edge.1) } by {
    prove has_link(links, edge.0, edge.1)
    if edge.0 == node {
      adjacency.reaches_by_targets(kept, node, edge.1)
    } else {
      reach.edge_reaches(edges_of(kept), edge.0, edge.1)
    }
  }
}

// Without its link to a lone target, a node can only reach what its other targets cover.
proof fn lone_targets_are_needed(
  cut: [List<Size>],
  kept: [List<Size>],
  pins: [List<Size>],
  node: Size,
) {
  require is_cut(cut, kept, node), pins.size == kept.size
  require every target in kept[node] { pins[node].has(target) or is_lone(cut, kept[node], target) }
  claim is_thin_at(kept, pins, node)

  prove every edge in edges_of(kept) {
    if edge.0 == node and not edges_of(pins).has(edge) { is_needed(edges_of(kept), edge) }
  } by {
    others = kept[node].filter(target => target != edge.1)
    rest = reach.without(edges_of(kept), edge)
    prove every step in rest {
      if step.0 == node or covers(cut, others, step.0) { covers(cut, others, step.1) }
    } by {
      prove has_link(kept, step.0, step.1) and step != edge
      if step.0 != node { adjacency.covers_next(cut, others, step.0, step.1) }
    }

    reach.stays_inside(rest, other => covers(cut, others, other), node, edge.1)
  }
}
