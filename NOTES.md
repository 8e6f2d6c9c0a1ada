# Notes

## Open questions
- **Does every node reach itself?** The spec doesn't say. Here a path has at least one edge, so a node reaches itself only if it's on a loop. An edge from A to A therefore stays, unless a longer loop passes through A. Dropping it would hide that A is its own prerequisite.
- **Do two graphs need the same nodes to imply the same relations?** Here they don't. A node with no edges is in no relation, so it makes no difference.

## Rules that must always hold
1. One node reaches another afterward exactly when it did before.
2. Every kept edge comes from the input, and every pinned edge is kept.
3. No unpinned edge that's kept can be removed without losing some reachability.
4. Every dropped edge comes with a path from its start to its end, which uses only kept edges.
5. Two graphs are called equivalent exactly when the same nodes reach the same nodes in both.

## Other rules
- Where there's a choice of edges to keep in a loop, or of shortest paths, it depends on the order of the nodes and edges. The order of the pins doesn't matter, and nor does how the graph was made.
- A pinned edge counts as a way through, so it can make an unpinned edge redundant.
- `path` returns none for a node that the graph doesn't have.
- If several edges or pins are unknown, the failure names the first. If both ends of that edge are unknown, `UnknownNode` names its start.
