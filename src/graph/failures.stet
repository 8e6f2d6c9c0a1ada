// The ways in which a public call can fail, and their messages.

part of leangraph

// One end of `edge` is `node`, which isn't among the graph's nodes.
pub data UnknownNode<N: Owned> { node: N, edge: (N, N) }

UnknownNode<N: Owned + Shown> is Shown {
  fn text(self) -> Text {
    "the edge from {@edge.0} to {@edge.1} names an unknown node, {@node}"
  }
}

// An edge was pinned, but the graph doesn't have it.
pub data UnknownPin<N: Owned> { edge: (N, N) }

UnknownPin<N: Owned + Shown> is Shown {
  fn text(self) -> Text {
    "the pinned edge from {@edge.0} to {@edge.1} isn't in the graph"
  }
}

// An edge was unwanted, but the graph doesn't have it.
pub data UnknownUnwanted<N: Owned> { edge: (N, N) }

UnknownUnwanted<N: Owned + Shown> is Shown {
  fn text(self) -> Text {
    "the unwanted edge from {@edge.0} to {@edge.1} isn't in the graph"
  }
}

// An edge was both pinned and unwanted.
pub data PinnedUnwanted<N: Owned> { edge: (N, N) }

PinnedUnwanted<N: Owned + Shown> is Shown {
  fn text(self) -> Text {
    "the edge from {@edge.0} to {@edge.1} is both pinned and unwanted"
  }
}

// An edge was unwanted, but without the unwanted edges its start wouldn't reach its end.
pub data NeededUnwanted<N: Owned> { edge: (N, N) }

NeededUnwanted<N: Owned + Shown> is Shown {
  fn text(self) -> Text {
    "no path of wanted edges replaces the unwanted edge from {@edge.0} to {@edge.1}"
  }
}

// A node was to be retired, but the graph doesn't have it.
pub data UnknownRetiree<N: Owned> { node: N }

UnknownRetiree<N: Owned + Shown> is Shown {
  fn text(self) -> Text { "the node to retire, {@node}, isn't in the graph" }
}

// An edge was pinned, but `node`, which is one of its ends, was to be retired.
pub data RetiredPin<N: Owned> { node: N, edge: (N, N) }

RetiredPin<N: Owned + Shown> is Shown {
  fn text(self) -> Text {
    "the pinned edge from {@edge.0} to {@edge.1} has a retired end, {@node}"
  }
}
