# Speed and memory
This page says which large charts are quick, which are slow, and what can fill the memory. None of it is proved. The times were measured by hand, and [the last section](#what-the-tests-time) says what the tests time.

## Reducing and comparing
A chart is *laid out in terms* if you can give each node a term so that every edge either leads to the very next term, or is a *shortcut* for a path of such edges. Terms may be of any width, and tracks may start and end in any term. Every tree is such a chart, whichever way its edges point.

The time to reduce one is about in step with its nodes and edges, in whatever order they come, so long as its shortcuts are of these kinds:
- **A few of any length.** Each node at which shortcuts start costs at most a few passes over the chart.
- **Any number that skip just one term,** if the nodes at which they start have at most a few dozen edges out.

Comparing two such charts is as quick, if the same terms fit both. Other graphs are often quick too, but at worst the time grows with nodes × edges. These are times to build and reduce a graph, on one core:

| Graph | Nodes | Edges | Time |
|-|-:|-:|-:|
| A milestone that 100,000 shortcuts skip | 200,001 | 300,000 | 0.2 s |
| Three terms, each fully joined to the next | 6,000 | 8,000,000 | 1.8 s |
| A chain with shortcuts | 1,000,000 | 5,000,000 | 2 s |
| Random, in layers of 50 | 200,000 | 600,000 | 0.4 s |
| Every node points to every later one | 1,000 | 500,000 | 1.5 s |
| Random, without loops | 100,000 | 500,000 | 6 s |
| Random, with loops | 5,000 | 25,000 | 1 s |
| Random, with loops | 30,000 | 150,000 | 60 s |

A large graph whose nodes and edges are shuffled can take several times as long.

Some plain shapes outside those limits are near the worst case. With 20,000 to 60,000 nodes, each of these takes about 1 to 10 s, and four times as long at twice the size:
- **Many shortcuts that skip two terms or more,** as in a chain in which every node also points to the last one, or where they skip both a milestone and the wide term after it.
- **Needed edges that skip a term,** as when a milestone has many shortcuts, and the courses after it meet again by ways of different lengths. Even one such edge can make a chart slow.
- **A large loop,** such as a chain in which every node also points back to the one before, or a ring with a side branch or a self-edge at every node.
- **Comparing graphs that the same terms don't fit,** such as a chain with a tree whose nodes all point to the last one, or a loop with the same loop the other way around.

Where many nodes have both shortcuts over one term and hundreds of edges out, twice the edges can take three times as long.

## Unwanted edges
Unwanted edges cost a second copy of the graph, and a search for a way around each. On the chain with shortcuts, thinning takes up to twice as long if every shortcut is unwanted. The slow shapes stay slow, even if their spare edges are all unwanted. A call that fails may take a pass over the chart for each unwanted edge that can't be spared.

## Asking for a path
Each call of `path` sets up a search of the whole graph. So even a path of one edge costs more in a large graph, in step with the number of nodes, and a long one can cost a pass over all the edges. `reduce` shares that work among the edges that it drops.

## Memory for the paths
The paths of the dropped edges together can be far larger than the input, even for a small chart:
- A chain of 40,000 nodes whose first node also points to all the others has 80,000 edges, and its paths take over 6 GB.
- In a ring with a self-edge at every node, each self-edge is replaced by the whole ring. That takes twice as much for the same number of nodes.
- With 1,000 nodes that each point to every later one, the paths take 1.4 GB.

For the first two, twice the nodes take four times the memory. If that's too much, call `thinned`, and ask its result for just the paths that you need.

## Retiring
Retiring searches from each remaining node, through retired nodes only, and then reduces what's left. Keeping a few hundred nodes costs up to a few passes over the chart for each.

Retiring a few usually costs two or three times what reducing does, and a little more for each bridge. To tell whether it will, count each way through retired nodes as a shortcut from the node at which it starts. It's quick if the chart is still within the limits above with those added, and what's left is within them too. So retiring one node of a tree is quick, unless it has both many edges in and many out.

These are times for `retire`, with the building of the graph:

| Graph | Nodes | Edges | Retired | Time |
|-|-:|-:|-|-:|
| A chain | 200,000 | 199,999 | one, every other one, or all but its ends | 0.3 s |
| A tree | 400,003 | 400,002 | one, with 200,000 edges in and 2 out | 0.7 s |
| Random, in layers of 50 | 200,000 | 600,000 | 10 | 0.8 s |
| | | | all but 300 | 1.6 s |
| A chain with shortcuts | 1,000,000 | 5,000,000 | 10 | 4 s |
| | | | all but 300 | 5 s |
| Random, without loops | 100,000 | 500,000 | 10 | 7 s |
| | | | all but 300 | 0.3 s |
| Random, with loops | 30,000 | 150,000 | all but 300 | 1.5 s |
| Random, with loops | 200,000 | 1,000,000 | all but 300 | 20 s |

It's quadratic where many remaining nodes each lead to many nodes by way of retired ones, or where those ways go past the limits. With 20,000 to 60,000 nodes, each of these takes about 1 to 8 s, and four times as long at twice the size:
- retiring a random half of a chart in layers
- retiring a node that half of the others point to, and that points to the other half, even if no bridge is needed
- retiring a chain of half the nodes, to whose start all the others point
- retiring three nodes in a row, even in a tree, if many nodes point to the first and it also leads to a large branch. One node with a long shortcut of its own can be as slow.
- retiring a node after a milestone that has many shortcuts, if its bridges skip a term

Bridges that aren't needed are never all in memory, but those that are can outnumber the input's edges: retiring a node with 1,000 edges in and 1,000 out can leave a million. Each has a path, which may be as long as the chart. If that's too much, call `after_retiring`.

## What the tests time
Each of these scripts in test/ allows 10 s for a call, with the building of its graph, and checks the answer. Most of the charts have 200,000 nodes or more. Most are also shuffled, and many are turned around and given a few shortcuts.

| Script | Charts |
|-|-|
| speed_tracks.stet | Long, narrow ones, such as a chain or two tracks. One has 99,999 unwanted edges. |
| speed_terms.stet | Terms of equal width, joined at random or fully. The largest has 8,000,000 edges. |
| speed_milestones.stet | A milestone that 100,000 shortcuts skip. |
| speed_trees.stet | Two wide trees. |
| speed_drawn.stet | Trees and charts in terms whose very shape is random. slow/speed_drawn.sh draws more of them, and the gate doesn't run it. |

Every script also retires nodes from some of its charts: one, ten, half, or all but a few hundred.
