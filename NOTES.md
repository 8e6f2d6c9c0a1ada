# Notes

## Open questions
None.

## Rules that must always hold
1. One node reaches another afterward exactly when it did before. After retiring, that holds among the remaining nodes.
2. Every edge that reducing keeps comes from the input. After retiring, every edge is an input edge, or a bridge: one that the input lacks, with a real input path through retired nodes only.
3. Every pinned edge is kept, and no other edge of the result can be removed without losing some reachability.
4. Reducing either keeps an input edge or lists it as dropped, and never both. Every edge that reducing or retiring drops comes with a path from its start to its end, which uses only the result's edges.
5. Two graphs are called equivalent exactly when the same nodes reach the same nodes in both.
6. A lean graph that comes back has none of the unwanted edges. If they can't all be spared, reducing fails, and names the first in the list for which the wanted edges have no path.

## Other rules
- A node without edges doesn't affect equivalence.
- Where there's a choice of edges to keep in a loop, of bridges, or of shortest paths, it depends on the order of the nodes and edges.
- A pinned edge counts as a way through, so it can make an unpinned edge redundant.
- `path` returns none for a node that the graph doesn't have.
- If both ends of an edge are unknown, `UnknownNode` names its start.
- Neither retiring a few nodes nor keeping a few hundred works out every relation in the chart. A call may take quadratic time only outside the limits that SPEED.md gives.
