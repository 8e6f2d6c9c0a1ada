# leangraph
A Stet package that finds the transitive reduction of a directed graph. It drops an edge from A to C when A already leads to C some other way, and gives you that way. You can pin edges that must stay, or [name those that should go](#unwanted-edges), and the graph may have loops. You can also [retire nodes](#retiring-nodes), and keep the relations that ran through them.

Add it to your program with `stet add PATH/TO/THIS/FOLDER local/leangraph`, and then:

```stet
import local/leangraph { Graph }

fn main() {
  chart = Graph<Text>.new(["A", "B", "C"], [("A", "B"), ("B", "C"), ("A", "C")])
  reduction = chart.reduce()
  for (from, to) in reduction.graph.edges { Console.print("keep {from} -> {to}") }
  for dropped in reduction.dropped {
    (from, to) = dropped.edge
    Console.print("drop {from} -> {to}, since {dropped.path.join(" -> ")}")
  }

  Console.print("same relations: {reduction.graph.is_equivalent_to(chart)}")
  Console.print("dropped with a pin: {chart.reduce(pinned: [("A", "C")]).dropped.size}")
}
```
```text
keep A -> B
keep B -> C
drop A -> C, since A -> B -> C
same relations: true
dropped with a pin: 0
```

demo/main.stet is a longer example, with a loop. Run it with `stet run demo/main.stet`.

## Calls
A node can be anything that a Map can keep as its key, such as a Text, a number or your own record. An edge is a `(from, to)` pair.

| Call | What it returns |
|-|-|
| `Graph.new(nodes, edges)` | A graph, whose `nodes` and `edges` you can read. Repeats count once. It fails with `UnknownNode` if an edge names a node that isn't listed. |
| `graph.reduce(pinned: [], unwanted: [])` | The leaner `graph`, and a list of what was `dropped`. Each entry has the `edge`, and a shortest `path` of kept edges that replaces it. Edges stay in the order that you gave. It fails with `UnknownPin` if a pin isn't one of the edges, and for unwanted edges as below. |
| `graph.thinned(pinned: [], unwanted: [])` | The same leaner graph, without the paths. |
| `graph.retire(nodes, pinned: [])` | A lean `graph` without those nodes, its `bridges`, and what was `dropped`. See below. |
| `graph.after_retiring(nodes, pinned: [])` | The same graph, without the paths. |
| `graph.path(from, to)` | A shortest path, or none. |
| `graph.is_equivalent_to(other)` | Whether the same nodes reach the same nodes in both. |
| `graph.difference_from(other)` | None if they're equivalent. Otherwise one relation that just one of them implies, as `:only_here(from, to)` or `:only_in_other(from, to)`. |

## Unwanted edges
Around a loop there are often several lean graphs. If A and B lead to each other, and both lead to C, one of the two edges to C goes. To choose which, call it unwanted.

```stet
import local/leangraph { Graph }

fn main() {
  chart = Graph<Text>.new(["A", "B", "C"], [("A", "B"), ("B", "A"), ("A", "C"), ("B", "C")])
  reduction = chart.reduce(unwanted: [("B", "C")])
  for (from, to) in reduction.graph.edges { Console.print("keep {from} -> {to}") }
  for dropped in reduction.dropped {
    (from, to) = dropped.edge
    Console.print("drop {from} -> {to}, since {dropped.path.join(" -> ")}")
  }

  _ = chart.thinned(unwanted: [("B", "C"), ("A", "C")]) catch e { Console.print("{e}") }
}
```
```text
keep A -> B
keep B -> A
keep A -> C
drop B -> C, since B -> A -> C
no path of wanted edges replaces the unwanted edge from B to C
```

You get the lean graph that the same pins would give had you never drawn the unwanted edges, and they're listed among the dropped edges like any other. Reducing never loses a relation, so it fails if they can't all be spared. If you mean to lose one, leave its edge out of the graph. Retiring takes no such list.

The pins are checked first, then the whole list for an entry that's unknown or pinned, and then the list again for one that's needed. The first that's bad is the failure:

| Failure | When |
|-|-|
| `UnknownPin { edge }` | A pin isn't one of the input's edges. |
| `UnknownUnwanted { edge }` | An unwanted edge isn't one of the input's edges. |
| `PinnedUnwanted { edge }` | An edge is both pinned and unwanted. |
| `NeededUnwanted { edge }` | With all the unwanted edges gone, this one's start wouldn't reach its end. |

The compiler asks you to allow for all four even where you pass no list, as in a `fails` list or a `match` on the failure.

## Retiring nodes
If A leads to X and X to B, deleting X by hand would hide that A comes before B. `retire` adds a *bridge* from A to B instead. To pick some nodes out of a chart, retire all the others.

```stet
import local/leangraph { Graph }

fn main() {
  chart = Graph<Text>.new(["A", "B", "C", "X"], [("A", "X"), ("X", "B"), ("B", "C"), ("A", "C")])
  retirement = chart.retire(["X"])
  for (from, to) in retirement.graph.edges { Console.print("edge {from} -> {to}") }
  for bridge in retirement.bridges {
    (from, to) = bridge.edge
    Console.print("bridge {from} -> {to}, for {bridge.path.join(" -> ")}")
  }

  for dropped in retirement.dropped {
    (from, to) = dropped.edge
    Console.print("drop {from} -> {to}, since {dropped.path.join(" -> ")}")
  }

  Console.print("edges with a pin: {chart.after_retiring(["X"], pinned: [("A", "C")]).edges.size}")
}
```
```text
edge B -> C
edge A -> B
bridge A -> B, for A -> X -> B
drop A -> C, since A -> B -> C
edges with a pin: 3
```

- **The graph** is an ordinary one, with the remaining nodes in their old order. Its edges are the kept input edges, in their order, and then the bridges, by their start's place among the nodes and then their end's.
- **A bridge** is an `edge` that the input lacks, with a shortest input `path` whose inner nodes are all retired. It may join a node to itself. Your own edges come first, inside loops too: no bridge could be spared even if every dropped edge were put back.
- **A dropped edge** is one between remaining nodes, and its `path` may use bridges. An edge with a retired end just goes, and isn't listed.

The nodes to retire are checked first, and then the pins. The first that's bad is the failure:

| Failure | When |
|-|-|
| `UnknownRetiree { node }` | The graph doesn't have a node that's to be retired. |
| `UnknownPin { edge }` | A pin isn't one of the input's edges. |
| `RetiredPin { node, edge }` | A pinned edge has a retired end. If both are retired, `node` is its start. |

## Loops
- A loop is thinned using only its own edges. None of those left can be spared, but another choice might have left fewer, and finding the fewest is NP-hard. A graph without loops has just one answer.
- A path has at least one edge, so a node reaches itself only if it's on a loop. An edge from A to A stays, unless a longer loop passes through A.

## Large graphs
A chart is *laid out in terms* if you can give each node a term so that every edge either leads to the very next term, or is a *shortcut* for a path of such edges. Terms may be of any width, and tracks may start and end in any term. Every tree is such a chart, whichever way its edges point.

The time to reduce one is about in step with its nodes and edges, in whatever order they come, so long as its shortcuts are of these kinds:
- **A few of any length.** Each node at which shortcuts start costs at most a few passes over the chart.
- **Any number that skip just one term,** if the nodes at which they start have at most a few dozen edges out.

Comparing two such charts is as quick, if the same terms fit both. Other graphs are often quick too, but at worst the time grows with nodes × edges. These are times to build and reduce a graph, on one core:

| Graph | Nodes | Edges | Time |
|-|-:|-:|-:|
| A milestone that 100,000 shortcuts skip | 200,001 | 300,000 | 0.2 s |
| Three terms, each fully joined to the next | 6,000 | 8,000,000 | 1.8 s |
| A chain with shortcuts | 1,000,000 | 5,000,000 | 2 s |
| Random, in layers of 50 | 200,000 | 600,000 | 0.4 s |
| Every node points to every later one | 1,000 | 500,000 | 1.5 s |
| Random, without loops | 100,000 | 500,000 | 6 s |
| Random, with loops | 5,000 | 25,000 | 1 s |
| Random, with loops | 30,000 | 150,000 | 60 s |

A large graph whose nodes and edges are shuffled can take several times as long.

Some plain shapes outside those limits are near the worst case. With 20,000 to 60,000 nodes, each of these takes about 1 to 10 s, and four times as long at twice the size:
- **Many shortcuts that skip two terms or more,** as in a chain in which every node also points to the last one, or where they skip both a milestone and the wide term after it.
- **Needed edges that skip a term,** as when a milestone has many shortcuts, and the courses after it meet again by ways of different lengths. Even one such edge can make a chart slow.
- **A large loop,** such as a chain in which every node also points back to the one before, or a ring with a side branch or a self-edge at every node.
- **Comparing graphs that the same terms don't fit,** such as a chain with a tree whose nodes all point to the last one, or a loop with the same loop the other way around.

Where many nodes have both shortcuts over one term and hundreds of edges out, twice the edges can take three times as long.

Unwanted edges cost a second copy of the graph, and a search for a way around each. On the chain with shortcuts, thinning takes up to twice as long if every shortcut is unwanted. The slow shapes stay slow, even if their spare edges are all unwanted. A call that fails may take a pass over the chart for each unwanted edge that can't be spared.

The paths together can be far larger than the input, and those where every node points to every later one take 1.4 GB. If that's too much, call `thinned`, and ask its result for just the paths that you need.

### What retiring costs
It searches from each remaining node, through retired nodes only, and then reduces what's left. Keeping a few hundred nodes costs up to a few passes over the chart for each.

Retiring a few usually costs two or three times what reducing does, and a little more for each bridge. To tell whether it will, count each way through retired nodes as a shortcut from the node at which it starts. It's quick if the chart is still within the limits above with those added, and what's left is within them too. So retiring one node of a tree is quick, unless it has both many edges in and many out.

These are times for `retire`, with the building of the graph:

| Graph | Nodes | Edges | Retired | Time |
|-|-:|-:|-|-:|
| A chain | 200,000 | 199,999 | one, every other one, or all but its ends | 0.3 s |
| A tree | 400,003 | 400,002 | one, with 200,000 edges in and 2 out | 0.7 s |
| Random, in layers of 50 | 200,000 | 600,000 | 10 | 0.8 s |
| | | | all but 300 | 1.6 s |
| A chain with shortcuts | 1,000,000 | 5,000,000 | 10 | 4 s |
| | | | all but 300 | 5 s |
| Random, without loops | 100,000 | 500,000 | 10 | 7 s |
| | | | all but 300 | 0.3 s |
| Random, with loops | 30,000 | 150,000 | all but 300 | 1.5 s |
| Random, with loops | 200,000 | 1,000,000 | all but 300 | 20 s |

It's quadratic where many remaining nodes each lead to many nodes by way of retired ones, or where those ways go past the limits. With 20,000 to 60,000 nodes, each of these takes about 1 to 8 s, and four times as long at twice the size:
- retiring a random half of a chart in layers
- retiring a node that half of the others point to, and that points to the other half, even if no bridge is needed
- retiring a chain of half the nodes, to whose start all the others point
- retiring three nodes in a row, even in a tree, if many nodes point to the first and it also leads to a large branch. One node with a long shortcut of its own can be as slow.
- retiring a node after a milestone that has many shortcuts, if its bridges skip a term

Bridges that aren't needed are never all in memory, but those that are can outnumber the input's edges: retiring a node with 1,000 edges in and 1,000 out can leave a million. Each has a path, which may be as long as the chart. If that's too much, call `after_retiring`.

## What's proved
These hold for every graph, with or without loops. The claims are in leangraph.stet, and src/reach.stet, src/retiring.stet and src/ordering.stet define their terms.
- One node reaches another after reducing exactly when it did before, and no node is lost.
- Every edge that reducing keeps comes from the input, and every pinned edge is kept.
- No unpinned edge that's kept can be removed without losing some reachability.
- No unwanted edge is kept, and the other rules here still hold when you name some. That you get the very same graph as if you'd never drawn them is only tested.
- Every edge that reducing doesn't keep is listed as dropped, exactly once, and no kept edge is. A dropped edge's path leads from its start to its end along kept edges only, and no such path is shorter.
- `path` returns a real path exactly when there is one, and no path is shorter.
- `is_equivalent_to` and `difference_from` give true answers.
- A new graph has just the nodes and edges that it was given, each once, where it first appeared. The nodes, the kept edges and the dropped edges stay in that order.
- A graph remembers nothing but its `nodes` and `edges`, in their order. So if you save those and build it again, it gives the same answers.
- `thinned` returns the same graph as `reduce`, or the same failure.
- A call fails exactly when the tables above say so, and the failure names the first bad entry.
- Every call ends, and none panics. How long it takes isn't proved.

And of retiring:
- The result has just the remaining nodes, and one of them reaches another, or itself, exactly when it did before.
- Each of its edges is an input edge or a bridge. Each bridge is listed once, with an input path whose inner nodes are all retired, and no such path is shorter.
- Every pinned edge is kept, and no other edge can be removed without losing some reachability. No bridge could be, even with every dropped edge put back.
- Each edge between remaining nodes that isn't kept is listed once, with a shortest path along the result's edges.
- The nodes, edges, bridges and dropped edges are in the order that's given above.
- `after_retiring` returns the same graph as `retire`, or the same failure.

**Where the proofs stop.**
- They're checked for nodes that are Ints or Texts, and for one sample variant and one sample record (proved.stet). Other types, including your own, run the same code but aren't proved here.
- They assume the claims of Stet's standard library, and that memory and time don't run out. A Map or a Set has room for 2^32 - 1 entries, which limits the nodes and the edges.
- They don't say which edges or bridges a loop keeps, which of several shortest paths you get, or which relation `difference_from` names.
- A program that says `must not panic` or `must terminate` can't be released with this package, since those checks don't use the package's claims. Write `claim never panics` or `claim terminates` on your own function that calls it. `must only panic explicitly` works too.

**Only tested:**
- Retiring nothing gives just what reducing gives.
- Repeats and order among the pins, the unwanted edges or the retired nodes don't change a successful answer.
- The wording of a failure's message.
- Speed, and only on some shapes. The times above were measured by hand.
  - test/speed.stet allows 15 s to reduce each of several trees and layered charts of 200,000 nodes or more, and 10 s to retire a few of their nodes or all but 300. It allows 10 s for a chart with 99,999 unwanted edges, and for one with 8,000,000 edges.
  - test/wide_charts.stet and test/lean_charts.stet allow 10 s for each call on a milestone, on two wide trees and on tracks that start apart, each also turned around, shuffled and with shortcuts. test/drawn_charts.stet does that for random trees and charts in terms. slow/drawn_charts.sh draws more of them, and the gate doesn't run it.

The tests also check the proved rules, in case a claim says the wrong thing.
- tests/ compares the package with a plain model, on random graphs of up to 40 nodes, and on every graph of three nodes with every choice of pins, every choice of unwanted edges, and every choice of nodes to retire.
- test/large.stet reduces graphs of up to 200,000 nodes, with and without pins. A search that shares no code with the package checks every replacement path, and that the random graphs have no spare edge. The other shapes have a known answer. The same search judges unwanted edges and retiring, on graphs of up to 5,000 nodes.
- test/importer.sh releases the examples above in a new project, and checks what they print. It also releases a program that claims its calls end and never panic. slow/importer.sh does that for `retire`, with several types of node. The gate doesn't run it.
