# leangraph
A chart of prerequisites collects arrows that add nothing, such as one from A to C when A already leads to C through B. This Stet package removes them. You give it the nodes and edges of a directed graph, and it gives back a leaner graph in which the same nodes reach the same nodes. That is called a transitive reduction.

For each edge that it drops, it shows you the path that replaces it. You can pin edges that must stay, and the graph may have loops.

## Reducing a graph
Add the package to your program with `stet add PATH/TO/THIS/FOLDER local/leangraph`. Then build a graph, and call `reduce` on it. A node can be anything that a Map can have as its key, such as a Text, a number or your own record. An edge is a `(from, to)` pair.

```stet
import local/leangraph { Graph }

fn main() {
  chart = Graph<Text>.new(["A", "B", "C"], [("A", "B"), ("B", "C"), ("A", "C")])
  reduction = chart.reduce()
  for (from, to) in reduction.graph.edges { Console.print("keep {from} -> {to}") }
  for dropped in reduction.dropped {
    (from, to) = dropped.edge
    Console.print("drop {from} -> {to}, since {dropped.path.join(" -> ")}")
  }

  Console.print("same relations: {reduction.graph.is_equivalent_to(chart)}")
  Console.print("dropped with a pin: {chart.reduce(pinned: [("A", "C")]).dropped.size}")
}
```
That program prints:
```text
keep A -> B
keep B -> C
drop A -> C, since A -> B -> C
same relations: true
dropped with a pin: 0
```

There is a longer example with a loop, which you can run with `stet run demo/main.stet`.

## What's proved, and what's only tested
The compiler proves these for every graph, with or without loops:
- One node reaches another after reducing exactly when it did before, and no node is lost.
- Every edge that's kept comes from the input, and every pinned edge is kept.
- No unpinned edge that's kept can be removed without losing some reachability.
- Every other edge is listed as dropped, exactly once, with a shortest path along the kept edges.
- Every call ends, and none panics, so long as memory doesn't run out.

These are only tested:
- Large charts of the usual shapes are quick. See [Speed and memory](#speed-and-memory).
- Repeats and order among the pins, the unwanted edges or the retired nodes don't change a successful answer.
- Calling an edge unwanted gives the very same graph as if you had never drawn it.
- Retiring nothing gives just what reducing gives.
- A failure's message has the right words.

The proofs are checked for nodes that are Ints or Texts, and for one sample variant and one sample record. Your own types run the same code, but aren't proved here. [The last section](#more-on-the-proofs-and-tests) says what's proved of the other calls.

## Good to know
- **A pin lasts for one call.** The graph that comes back doesn't remember it, so pin the edge again when you reduce that graph or retire nodes from it.
- **A `Dropped` has to be taken apart to be printed.** Print its `edge` and its `path`, as the example does. The same goes for a `Bridge`.
- **Graphs can't be compared by `==`.** Compare their `nodes` and `edges`, or ask `is_equivalent_to` whether they imply the same relations.
- **`path` may pick a different shortest path than `reduce` does,** where there are several of the same length.
- **A node reaches itself only if it's on a loop,** since a path has at least one edge. An edge from A to A is needed, unless a longer loop passes through A.
- **A loop may have several lean forms.** It's thinned using only its own edges, and none of those left can be spared. Another choice might have left fewer, but finding the fewest is NP-hard. A graph without loops has just one answer.

## All the calls
| Call | What it does |
|-|-|
| `Graph.new(nodes, edges)` | It builds a graph, whose `nodes` and `edges` you can read. A repeat counts once. It fails with `UnknownNode` if an edge names a node that isn't listed. |
| `graph.reduce(pinned: [], unwanted: [])` | It returns the leaner `graph` and the list of what was `dropped`, both in the order that you gave. It fails with `UnknownPin` if a pin isn't one of the edges. See also [Unwanted edges](#unwanted-edges). |
| `graph.thinned(pinned: [], unwanted: [])` | It returns the same leaner graph, without the paths. |
| `graph.retire(nodes, pinned: [])` | It returns a lean `graph` without those nodes, its `bridges`, and what was `dropped`. See [Retiring nodes](#retiring-nodes). |
| `graph.after_retiring(nodes, pinned: [])` | It returns the same graph as `retire`, without the paths. |
| `graph.path(from, to)` | It returns a shortest path, or none. |
| `graph.is_equivalent_to(other)` | It says whether the same nodes reach the same nodes in both graphs. |
| `graph.difference_from(other)` | It returns none if they're equivalent. Otherwise it returns a relation that just one of them implies, as `:only_here(from, to)` or `:only_in_other(from, to)`. |

## Unwanted edges
Around a loop there are often several lean graphs. If A and B lead to each other, and both lead to C, one of the two edges to C goes. To choose which, call it unwanted.

```stet
import local/leangraph { Graph }

fn main() {
  chart = Graph<Text>.new(["A", "B", "C"], [("A", "B"), ("B", "A"), ("A", "C"), ("B", "C")])
  reduction = chart.reduce(unwanted: [("B", "C")])
  for (from, to) in reduction.graph.edges { Console.print("keep {from} -> {to}") }
  for dropped in reduction.dropped {
    (from, to) = dropped.edge
    Console.print("drop {from} -> {to}, since {dropped.path.join(" -> ")}")
  }

  _ = chart.thinned(unwanted: [("B", "C"), ("A", "C")]) catch e { Console.print("{e}") }
}
```
```text
keep A -> B
keep B -> A
keep A -> C
drop B -> C, since B -> A -> C
no path of wanted edges replaces the unwanted edge from B to C
```

You get the lean graph that the same pins would give had you never drawn the unwanted edges, and they're listed among the dropped edges like any other. Reducing never loses a relation, so it fails if they can't all be spared. If you mean to lose one, leave its edge out of the graph. Retiring takes no such list.

The pins are checked first, then the whole list for an entry that's unknown or pinned, and then the list again for one that's needed. The first that's bad is the failure:

| Failure | When |
|-|-|
| `UnknownPin { edge }` | A pin isn't one of the input's edges. |
| `UnknownUnwanted { edge }` | An unwanted edge isn't one of the input's edges. |
| `PinnedUnwanted { edge }` | An edge is both pinned and unwanted. |
| `NeededUnwanted { edge }` | With all the unwanted edges gone, this one's start wouldn't reach its end. |

`NeededUnwanted` names just one edge, and that edge might be spared if it were alone in the list. In the example, either edge to C can go, but not both.

The compiler asks you to allow for all four failures even where you pass no list, as in a `fails` list or a `match` on the failure.

## Retiring nodes
If A leads to X and X to B, deleting X by hand would hide that A comes before B. `retire` adds a *bridge* from A to B instead. To pick some nodes out of a chart, retire all the others.

```stet
import local/leangraph { Graph }

fn main() {
  chart = Graph<Text>.new(["A", "B", "C", "X"], [("A", "X"), ("X", "B"), ("B", "C"), ("A", "C")])
  retirement = chart.retire(["X"])
  for (from, to) in retirement.graph.edges { Console.print("edge {from} -> {to}") }
  for bridge in retirement.bridges {
    (from, to) = bridge.edge
    Console.print("bridge {from} -> {to}, for {bridge.path.join(" -> ")}")
  }

  for dropped in retirement.dropped {
    (from, to) = dropped.edge
    Console.print("drop {from} -> {to}, since {dropped.path.join(" -> ")}")
  }

  Console.print("edges with a pin: {chart.after_retiring(["X"], pinned: [("A", "C")]).edges.size}")
}
```
```text
edge B -> C
edge A -> B
bridge A -> B, for A -> X -> B
drop A -> C, since A -> B -> C
edges with a pin: 3
```

- **The graph** is an ordinary one, with the remaining nodes in their old order. Its edges are the kept input edges, in their order, and then the bridges, by their start's place among the nodes and then their end's.
- **A bridge** is an `edge` that the input lacks, with a shortest input `path` whose inner nodes are all retired. It may join a node to itself. Your own edges come first, inside loops too: no bridge could be spared even if every dropped edge were put back.
- **A dropped edge** is one between remaining nodes, and its `path` may use bridges. An edge with a retired end just goes, and isn't listed.

The nodes to retire are checked first, and then the pins. The first that's bad is the failure:

| Failure | When |
|-|-|
| `UnknownRetiree { node }` | The graph doesn't have a node that's to be retired. |
| `UnknownPin { edge }` | A pin isn't one of the input's edges. |
| `RetiredPin { node, edge }` | A pinned edge has a retired end. If both are retired, `node` is its start. |

## Speed and memory
Trees are quick, and so are charts in which each edge leads from one term to the next, apart from a few shortcuts. One with a few hundred thousand edges takes about a second. Other charts are often quick too, but at worst the time grows with nodes × edges. Large loops and many long shortcuts are the usual causes. [SPEED.md](SPEED.md) gives the exact limits, the slow shapes and measured times.

Two costs can take you by surprise:
- **A small chart's paths can fill the memory.** A chain of 40,000 nodes whose first node points to all the others needs over 6 GB, and so does a ring of that size with a self-edge at every node. `thinned` and `after_retiring` give you the graph without the paths.
- **Even a short `path` costs more in a large graph,** since each call sets up a search of all its nodes.

## More on the proofs and tests
The claims are in leangraph.stet. The terms that they use are defined in src/graph/promises.stet, src/reach.stet, src/retiring.stet and src/ordering.stet.

Besides the rules [near the top](#whats-proved-and-whats-only-tested), these are proved:
- A new graph has just the nodes and edges that it was given, each once, where it first appeared. The nodes, the kept edges and the dropped edges stay in that order.
- No unwanted edge is kept, and the other rules still hold when you name some.
- `thinned` returns the same graph as `reduce`, or the same failure.
- `path` returns a real path exactly when there is one, and no path is shorter.
- `is_equivalent_to` and `difference_from` give true answers.
- A graph remembers nothing but its `nodes` and `edges`, in their order. So if you save those and build it again, it gives the same answers.
- A call fails exactly when the tables above say so, and the failure names the first bad entry.

These are proved of retiring:
- The result has just the remaining nodes, and one of them reaches another, or itself, exactly when it did before.
- Each of its edges is an input edge or a bridge. Each bridge is listed once, with an input path whose inner nodes are all retired, and no such path is shorter.
- Every pinned edge is kept, and no other edge can be removed without losing some reachability. No bridge could be, even with every dropped edge put back.
- Each edge between remaining nodes that isn't kept is listed once, with a shortest path along the result's edges.
- The nodes, edges, bridges and dropped edges are in the order that's given above.
- `after_retiring` returns the same graph as `retire`, or the same failure.

The proofs have limits:
- They cover just the types of node that proved.stet uses.
- They assume the claims of Stet's standard library, and that memory and time don't run out. A Map or a Set has room for 2^32 - 1 entries, which limits the nodes and the edges.
- They don't say which edges or bridges a loop keeps, which of several shortest paths you get, or which relation `difference_from` names.
- A program that says `must not panic` or `must terminate` can't be released with this package, since those checks don't use the package's claims. Write `claim never panics` or `claim terminates` on your own function that calls it. `must only panic explicitly` works too.

The tests also check the proved rules, in case a claim says the wrong thing.
- The tests in tests/ compare the package with a plain model, on random graphs of up to 40 nodes, and on every graph of three nodes with every choice of pins, every choice of unwanted edges, and every choice of nodes to retire.
- test/large.stet reduces graphs of up to 200,000 nodes, with and without pins. A search that shares no code with the package checks every replacement path, and that the random graphs have no spare edge. The other shapes have a known answer. The same search judges unwanted edges and retiring, on graphs of up to 5,000 nodes.
- test/importer.sh releases the examples above in a new project, and checks what they print. It also releases a program that claims its calls end and never panic. slow/importer.sh does that for `retire`, with several types of node, and slow/importer_claims.sh checks that an importer can prove its own claims from the package's. The gate doesn't run those two.
