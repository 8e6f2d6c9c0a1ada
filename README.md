# leangraph
A Stet package that finds the transitive reduction of a directed graph. It drops an edge from A to C when A already leads to C some other way, and gives you that way. You can pin edges that must stay, and the graph may have loops.

Add it to your program with `stet add PATH/TO/THIS/FOLDER local/leangraph`, and then:

```stet
import local/leangraph { Graph }

fn main() {
  chart = Graph<Text>.new(["A", "B", "C"], [("A", "B"), ("B", "C"), ("A", "C")])
  reduction = chart.reduce()
  for (from, to) in reduction.graph.edges { Console.print("keep {from} -> {to}") }
  for dropped in reduction.dropped {
    (from, to) = dropped.edge
    Console.print("drop {from} -> {to}, since {dropped.path.join(" -> ")}")
  }

  Console.print("same relations: {reduction.graph.is_equivalent_to(chart)}")
  Console.print("dropped with a pin: {chart.reduce(pinned: [("A", "C")]).dropped.size}")
}
```
```text
keep A -> B
keep B -> C
drop A -> C, since A -> B -> C
same relations: true
dropped with a pin: 0
```

demo/main.stet is a longer example, with a loop. Run it with `stet run demo/main.stet`.

## Calls
A node can be anything that a Map can keep as its key, such as a Text, a number or your own record. An edge is a `(from, to)` pair.

| Call | What it returns |
|-|-|
| `Graph.new(nodes, edges)` | A graph, whose `nodes` and `edges` you can read. Repeats count once. It fails with `UnknownNode` if an edge names a node that isn't listed. |
| `graph.reduce(pinned: [])` | The leaner `graph`, and a list of what was `dropped`. Each entry has the `edge`, and a shortest `path` of kept edges that replaces it. Edges stay in the order that you gave. It fails with `UnknownPin` if a pin isn't one of the edges. |
| `graph.thinned(pinned: [])` | The same leaner graph, without the paths. |
| `graph.path(from, to)` | A shortest path, or none. |
| `graph.is_equivalent_to(other)` | Whether the same nodes reach the same nodes in both. |
| `graph.difference_from(other)` | None if they're equivalent. Otherwise one relation that just one of them implies, as `:only_here(from, to)` or `:only_in_other(from, to)`. |

## Loops
- A loop is thinned using only its own edges. None of those left can be spared, but another choice might have left fewer, and finding the fewest is NP-hard. A graph without loops has just one answer.
- A path has at least one edge, so a node reaches itself only if it's on a loop. An edge from A to A stays, unless a longer loop passes through A.

## Large graphs
The time to reduce or compare is in step with the graph's size if its edges join nodes of about the same depth, as in a tree or a chart that's laid out in terms. At worst it grows with nodes × edges. These are times to build and reduce a graph, on one core:

| Graph | Nodes | Edges | Time |
|-|-:|-:|-:|
| A chain with shortcuts | 1,000,000 | 5,000,000 | 1.6 s |
| Random, in layers of 50 | 200,000 | 600,000 | 1.1 s |
| Every node points to every later one | 1,000 | 500,000 | 1.6 s |
| Random, without loops | 100,000 | 500,000 | 5.6 s |
| Random, with loops | 5,000 | 25,000 | 0.7 s |
| Random, with loops | 30,000 | 150,000 | 38 s |

Some plain shapes are near the worst case too. With 20,000 nodes, each of these takes 1 to 6 s, and four times as long at twice the size:
- thinning a chain in which every node also points to the last one, or back to the one before
- thinning a loop with a side branch at every node
- comparing a loop with the same loop the other way around

The paths together can be far larger than the input, and those where every node points to every later one take 1.4 GB. If that's too much, call `thinned`, and ask its result for just the paths that you need.

## What's proved
These hold for every graph, with or without loops. The claims are in leangraph.stet, and src/reach.stet and src/ordering.stet define their terms.
- One node reaches another afterward exactly when it did before, and no node is lost.
- Every kept edge comes from the input, and every pinned edge is kept.
- No unpinned edge that's kept can be removed without losing some reachability.
- Every edge that isn't kept is listed as dropped, exactly once. Its path leads from its start to its end along kept edges only, and no such path is shorter.
- `path` returns a real path exactly when there is one, and no path is shorter.
- `is_equivalent_to` and `difference_from` give true answers.
- A new graph has just the nodes and edges that it was given, each once, where it first appeared. The nodes, the kept edges and the dropped edges stay in that order.
- What a graph keeps privately follows from its `nodes` and `edges`, so a lean graph answers just as one that's built from those does.
- `thinned` returns the same graph as `reduce`, or the same failure.
- A call fails exactly when there's an unknown node or pin, as the table says, and the failure names the first.
- Every call ends, and none panics. That rests on no check at run time: the order of the nodes, by which a search skips work, is proved too.

**Where the proofs stop.**
- They're checked for nodes that are Ints, Texts, a variant and a record (proved.stet). Other types run the same code, but aren't proved here.
- They assume the claims of Stet's standard library, and that memory and time don't run out. A Map or a Set has room for 2^32 - 1 entries, which limits the nodes and the edges.
- They don't say which edges a loop keeps, which of several shortest paths you get, or which relation `difference_from` names.
- A program that says `must not panic` or `must terminate` can't be released with this package, since those checks don't use the package's claims. Write `claim never panics` or `claim terminates` on your own function that calls it. `must only panic explicitly` works too.

**Only tested:** the wording of a failure's message, and speed, including how finely the nodes are ranked for a search to skip them. test/speed.stet allows 15 s for each of several trees and layered charts of 200,000 nodes or more. The times above were measured by hand.

The tests also check the proved rules, in case a claim says the wrong thing.
- tests/ compares the package with a plain model, on random graphs of up to 40 nodes, and on every graph of three nodes with every choice of pins.
- test/large.stet reduces graphs of up to 200,000 nodes, with and without pins. A search that shares no code with the package checks every replacement path, and that the random graphs have no spare edge. The other shapes have a known answer.
- test/importer.sh releases the example above in a new project, and checks what it prints. It also releases a program that claims its calls end and never panic.
