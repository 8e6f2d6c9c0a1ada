# Notes

## Open questions
None.

## Rules that must always hold
1. One node reaches another afterward exactly when it did before. After retiring, that holds among the remaining nodes.
2. Every edge that reducing keeps comes from the input. After retiring, every edge is an input edge, or a bridge: one that the input lacks, with a real input path through retired nodes only.
3. Every pinned edge is kept, and no other edge of the result can be removed without losing some reachability.
4. Every dropped edge comes with a path from its start to its end, which uses only the result's edges.
5. Two graphs are called equivalent exactly when the same nodes reach the same nodes in both.
6. A lean graph that comes back has none of the unwanted edges.
7. Reducing either keeps an input edge or lists it as dropped, and never both.
8. If the unwanted edges can't all be spared, reducing fails, and names the first in the list for which the wanted edges have no path.

## Other rules
- A node reaches itself only if it's on a loop, and a node without edges doesn't affect equivalence.
- Where there's a choice of edges to keep in a loop, of bridges, or of shortest paths, it depends on the order of the nodes and edges. Repeats and order among the pins, the unwanted edges or the retired nodes don't change a successful answer, and nor does how the graph was made.
- A pinned edge counts as a way through, so it can make an unpinned edge redundant.
- With unwanted edges, the lean graph is the one that the same pins would give had those edges never been drawn. They're listed among the dropped edges like any other.
- Reducing fails on the first unknown pin, and then on the first unwanted edge that isn't an input edge or is pinned. Only then does it fail by rule 8.
- `path` returns none for a node that the graph doesn't have.
- If several edges or pins are unknown, the failure names the first. If both ends of that edge are unknown, `UnknownNode` names its start.
- Retiring keeps the other nodes in their order. Its edges are the kept input edges, in input order, and then the bridges, by their start's place among the nodes and then their end's.
- Each bridge is listed once, in that order, with a shortest input path through retired nodes. It may join a node to itself.
- Input edges come before bridges: no bridge could be spared even if every dropped edge were put back.
- An edge with a retired end just goes, and isn't listed as dropped.
- Retiring fails on the first node that the graph lacks, and then on the first pin that isn't an input edge or has a retired end. If both of its ends are retired, the failure names its start.
- Retiring nothing gives exactly the graph and the dropped edges that reducing gives.
- Neither retiring a few nodes nor keeping a few hundred works out every relation in the chart. A call may take quadratic time only outside the limits that README.md gives under "Large graphs".
