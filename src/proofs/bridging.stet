part of bridging

spec fn are_links_to_remaining(
  pins: [List<Size>],
  links: [List<Size>],
  is_retired: [Bool],
) -> Bool {
  pins.size == links.size and is_retired.size == links.size and every edge: (Size, Size) {
    edges_of(pins).has(edge) == (edges_of(links).has(edge) and not marked(is_retired).has(edge.1))
  }
}

spec fn is_new_link(before: [List<Size>], after: [List<Size>], pair: (Size, Size)) -> Bool {
  has_link(after, pair.0, pair.1) and not has_link(before, pair.0, pair.1)
}

spec fn are_new_links(pairs: [(Size, Size)], before: [List<Size>], after: [List<Size>]) -> Bool {
  every pair: (Size, Size) { pairs.has(pair) == is_new_link(before, after, pair) }
}

// Whether `bypassed` has the pins, and leads to a remaining node from wherever `links` does.
spec fn keeps_relations(
  bypassed: [List<Size>],
  links: [List<Size>],
  is_retired: [Bool],
  pins: [List<Size>],
) -> Bool {
  bypassed.size == links.size
    and is_subset(edges_of(pins), edges_of(bypassed))
    and every from: Size, to: Size {
      if reaches(edges_of(links), from, to) and not marked(is_retired).has(to) {
        reaches(edges_of(bypassed), from, to)
      }
    }
}

// Whether each link from `node` stands for a detour, and ends at a remaining node.
spec fn has_only_exits(
  bypassed: [List<Size>],
  links: [List<Size>],
  is_retired: [Bool],
  node: Size,
) -> Bool {
  node < bypassed.size and every to in bypassed[node] {
    not marked(is_retired).has(to) and has_detour(edges_of(links), marked(is_retired), node, to)
  }
}

// Whether `node` is as its turn leaves it.
spec fn is_bypassed_at(
  bypassed: [List<Size>],
  links: [List<Size>],
  is_retired: [Bool],
  pins: [List<Size>],
  node: Size,
) -> Bool {
  node < bypassed.size
    and node < links.size
    and if marked(is_retired).has(node) {
      bypassed[node] == links[node]
    } else {
      has_only_exits(bypassed, links, is_retired, node) and is_thin_at(bypassed, pins, node)
    }
}

// Whether the nodes that are `done` have had their turn, and the others haven't been touched.
spec fn is_bypassed_for(
  bypassed: [List<Size>],
  links: [List<Size>],
  is_retired: [Bool],
  pins: [List<Size>],
  done: [Size],
) -> Bool {
  bypassed.size == links.size
    and (every node in done { is_bypassed_at(bypassed, links, is_retired, pins, node) })
    and every node: Size {
      node >= links.size or done.has(node) or bypassed[node] == links[node]
    }
}

// Whether `widened` is `before`, but with a link from `node` to each of its exits and to no other.
spec fn is_widened(
  widened: [List<Size>],
  before: [List<Size>],
  links: [List<Size>],
  is_retired: [Bool],
  node: Size,
) -> Bool {
  node < links.size
    and before.size == links.size
    and widened.size == links.size
    and not marked(is_retired).has(node)
    and widened == before.with_item_at(node, widened[node])
    and are_exits(widened[node], links, is_retired, node)
}

proof fn exits_keep_ranks(
  before: [List<Size>],
  widened: [List<Size>],
  links: [List<Size>],
  is_retired: [Bool],
  ranks: [Rank],
  node: Size,
) {
  require is_widened(widened, before, links, is_retired, node)
  require is_ranked(links, ranks), is_ranked(before, ranks)
  claim is_ranked(widened, ranks)

  edges = edges_of(links)
  top = ranks[node]

  prove every to in widened[node] { to < ranks.size and ranks[node].may_lead_to(ranks[to]) } by {
    // A detour is a path, and no step of a path leads to a higher rank.
    retiring.detour_reaches(edges, marked(is_retired), edges, node, to)
    reach.stays_inside(
      edges,
      other => other < ranks.size and top.may_lead_to(ranks[other]),
      node,
      to,
    )
  }
}

proof fn exits_keep_relations(
  before: [List<Size>],
  widened: [List<Size>],
  links: [List<Size>],
  is_retired: [Bool],
  pins: [List<Size>],
  done: [Size],
  node: Size,
) {
  require is_widened(widened, before, links, is_retired, node), not done.has(node)
  require are_links_to_remaining(pins, links, is_retired)
  require keeps_relations(before, links, is_retired, pins)
  require is_bypassed_for(before, links, is_retired, pins, done)
  claim keeps_relations(widened, links, is_retired, pins)

  prove every edge in edges_of(pins) { edges_of(widened).has(edge) } by {
    if edge.0 == node {
      retiring.edge_is_detour(edges_of(links), marked(is_retired), node, edge.1)
    }
  }

  prove every from: Size, to: Size {
    if reaches(edges_of(before), from, to) and not marked(is_retired).has(to) {
      reaches(edges_of(widened), from, to)
    }
  } by {
    exits_keep_relation(before, widened, links, is_retired, node, from, to)
  }
}

// Whether `node` and the retired nodes have the links that they began with.
spec fn is_untouched(
  before: [List<Size>],
  links: [List<Size>],
  is_retired: [Bool],
  node: Size,
) -> Bool {
  every edge: (Size, Size) {
    if edge.0 == node or marked(is_retired).has(edge.0) {
      edges_of(before).has(edge) == edges_of(links).has(edge)
    }
  }
}

proof fn detours_are_untouched(
  before: [List<Size>],
  links: [List<Size>],
  is_retired: [Bool],
  pins: [List<Size>],
  done: [Size],
  node: Size,
) {
  require is_bypassed_for(before, links, is_retired, pins, done), not done.has(node)
  claim is_untouched(before, links, is_retired, node)
}

// A path that went by way of `node` is partway along one of its detours, or has been rejoined.
proof fn exits_keep_relation(
  before: [List<Size>],
  widened: [List<Size>],
  links: [List<Size>],
  is_retired: [Bool],
  node: Size,
  from: Size,
  to: Size,
) {
  require is_widened(widened, before, links, is_retired, node)
  require is_untouched(before, links, is_retired, node)
  require reaches(edges_of(before), from, to), not marked(is_retired).has(to)
  claim reaches(edges_of(widened), from, to)

  edges = edges_of(widened)
  retired = marked(is_retired)
  is_met = from == node or reaches(edges, from, node)
  prove every edge in edges {
    if edge.0 == from or reaches(edges, from, edge.0) { reaches(edges, from, edge.1) }
  } by {
    reach.edge_reaches(edges, edge.0, edge.1)
    if edge.0 != from { reach.reaches_through(edges, from, edge.0, edge.1) }
  }

  prove every other: Size {
    if is_met and not retired.has(other) and has_detour(edges_of(links), retired, node, other) {
      reaches(edges, from, other)
    }
  } by {
    prove edges.has((node, other))
  }

  prove every edge in edges_of(before) {
    if edge.0 == node {
      has_detour(edges_of(links), retired, node, edge.1)
    } else {
      edges.has(edge)
    }
  } by {
    if edge.0 == node {
      retiring.edge_is_detour(edges_of(links), retired, node, edge.1)
    }
  }

  prove every edge in edges_of(before) {
    if retired.has(edge.0) and has_detour(edges_of(links), retired, node, edge.0) {
      has_detour(edges_of(links), retired, node, edge.1)
    }
  } by {
    retiring.detour_extends(edges_of(links), retired, node, edge.0, edge.1)
  }

  reach.stays_inside(
    edges_of(before),
    other => reaches(edges, from, other)
      or (is_met and retired.has(other) and has_detour(edges_of(links), retired, node, other)),
    from,
    to,
  )
}

// A bridge stands for a path that used no other remaining node's link, so it makes none spare.
proof fn exits_keep_need(
  before: [List<Size>],
  widened: [List<Size>],
  links: [List<Size>],
  is_retired: [Bool],
  node: Size,
  needed: (Size, Size),
) {
  require is_widened(widened, before, links, is_retired, node)
  require is_untouched(before, links, is_retired, node)
  require needed.0 != node, not marked(is_retired).has(needed.0)
  require is_needed(edges_of(before), needed)
  claim is_needed(edges_of(widened), needed)

  rest = without(edges_of(before), needed)
  prove every edge in without(edges_of(widened), needed) { reaches(rest, edge.0, edge.1) } by {
    if edge.0 == node {
      retiring.detour_reaches(edges_of(links), marked(is_retired), rest, node, edge.1)
    } else {
      reach.edge_reaches(rest, edge.0, edge.1)
    }
  }

  reach.implied_reaches(rest, without(edges_of(widened), needed))
}

proof fn turn_bypasses(
  before: [List<Size>],
  widened: [List<Size>],
  after: [List<Size>],
  links: [List<Size>],
  is_retired: [Bool],
  pins: [List<Size>],
  done: [Size],
  node: Size,
) {
  require is_widened(widened, before, links, is_retired, node), not done.has(node)
  require is_bypassed_for(before, links, is_retired, pins, done)
  require keeps_relations(widened, links, is_retired, pins)
  require thinning.is_thinning(widened, pins, after), is_thin_at(after, pins, node)
  require after == widened.with_item_at(node, after[node])
  claim keeps_relations(after, links, is_retired, pins) by {
    reach.implied_reaches(edges_of(after), edges_of(widened))
  }

  claim is_bypassed_for(after, links, is_retired, pins, done + [node])

  detours_are_untouched(before, links, is_retired, pins, done, node)
  reach.stays_needed(edges_of(after), edges_of(widened))
  prove every to in after[node] { widened[node].has(to) } by {
    prove edges_of(after).has((node, to))
  }

  prove every edge in edges_of(after) {
    if done.has(edge.0) and not marked(is_retired).has(edge.0) and not edges_of(pins).has(edge) {
      is_needed(edges_of(after), edge)
    }
  } by {
    exits_keep_need(before, widened, links, is_retired, node, edge)
  }
}

// In the end, the remaining nodes' links are just the input's links among them, and the bridges.
proof fn bypass_is_bridging(
  links: [List<Size>],
  is_retired: [Bool],
  pins: [List<Size>],
  bypassed: [List<Size>],
  bridges: [(Size, Size)],
) {
  require are_links_to_remaining(pins, links, is_retired), are_new_links(bridges, links, bypassed)
  require keeps_relations(bypassed, links, is_retired, pins)
  require every node in 0..links.size { is_bypassed_at(bypassed, links, is_retired, pins, node) }
  claim is_bridging(bridges, edges_of(links), marked(is_retired))

  edges = edges_of(links)
  retired = marked(is_retired)
  joined = retiring.avoiding(edges, retired) + bridges
  prove every edge in edges_of(bypassed) {
    if retired.has(edge.0) {
      edges.has(edge)
    } else {
      not retired.has(edge.1)
        and has_detour(edges, retired, edge.0, edge.1)
        and (edges.has(edge) or is_needed(edges_of(bypassed), edge))
    }
  }

  // These are among the links, so a bridge that was needed there is needed here.
  prove every edge: (Size, Size) {
    joined.has(edge) == (edges_of(bypassed).has(edge) and not retired.has(edge.0))
  }

  reach.stays_needed(joined, edges_of(bypassed))
  prove every edge in joined { reaches(edges, edge.0, edge.1) } by {
    retiring.detour_reaches(edges, retired, edges, edge.0, edge.1)
  }

  reach.implied_reaches(edges, joined)
  prove every from: Size, to: Size {
    if not retired.has(from) and reaches(edges_of(bypassed), from, to) { reaches(joined, from, to) }
  } by {
    prove every edge in joined {
      if edge.0 == from or reaches(joined, from, edge.0) { reaches(joined, from, edge.1) }
    } by {
      reach.edge_reaches(joined, edge.0, edge.1)
      if edge.0 != from { reach.reaches_through(joined, from, edge.0, edge.1) }
    }

    reach.stays_inside(
      edges_of(bypassed),
      node => not retired.has(node) and reaches(joined, from, node),
      from,
      to,
    )
  }
}
