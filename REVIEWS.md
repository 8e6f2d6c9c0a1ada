# Reviews

## 2027-01-06, at be797c1
I found no wrong answer and no panic. Some charts without loops or long shortcuts take minutes, where README.md promises a time in step with their size.

### What I tried
All of it went through a separate program that imports the package.
- 30,000 random graphs of up to 14 nodes, with loops, repeats, pins, unwanted edges and retired nodes, against a judge written in Python. It checked the rules of reducing, retiring and comparing, that a list of unwanted edges gives the graph that never had them, and that repeats and order in the lists change nothing. All agreed.
- Optionals, lists, Decimals, a variant, a record, extreme Ints, and empty or look-alike Texts as nodes, and the empty graph. That program was released, and so was one that claims its calls end and never panic.
- Thirteen large shapes without loops, each at two sizes and with its edges turned around. Also the ticket's case 6, with pins and with other lists, which took about 0.3 s.

### Bugs
README.md says that the time to reduce or compare "is in step with the graph's size if its edges join nodes of about the same depth, as in a tree or a chart that's laid out in terms". NOTES.md allows quadratic time only for very large loops and long shortcuts, and these charts have neither. So each should take a second or so. The counts of kept and dropped edges were right. Times are for `Graph<Int>.new` and the call, from `stet build`, with nodes in rising order and edges in the order given.

**1. A chart of three terms, with one milestone in the middle, takes quadratic time.** The nodes are 0 to 2k. For each i below k there's i→k, then for each i there's k→k+1+i, and then for each i there's i→k+1+i. The last group should be dropped, each by a path of two edges, through k.

| Nodes | Edges | `reduce` |
|-:|-:|-:|
| 100,001 | 150,000 | 15 s |
| 200,001 | 300,000 | 66 s |
| 400,001 | 600,000 | 279 s |

At 200,001 nodes, `thinned` took 34 s, `is_equivalent_to` its lean graph 31 s, and retiring just node 0 took 69 s. Calling the last group unwanted didn't help. Without that group, `reduce` took 0.2 s.

**2. So does a tree of three levels, with nothing to drop.** Take the first two groups of edges above, and give each i a leaf of its own, by i→2k+1+i. The nodes are 0 to 3k. `reduce` took 7.5 s for 250,000 nodes, 33 s for 499,999 and 124 s for 1,000,000. With every edge turned around, the largest took 0.9 s.

**3. So do two tracks that start in different terms, with nothing to drop.** Each edge joins one term to the next, and no node has more than two edges in or two out. The nodes are 0 to 4k-1. One track is the chain from 0 to 2k-1, and the other, which starts k terms later, is the chain from 2k to 3k-1. For each i below k, a course 3k+i leads to both, by 3k+i→k+i and 3k+i→2k+i. `reduce` took 15 s for 200,000 nodes and 62 s for 400,000. With every edge turned around, the larger took 0.4 s.

### For the owner to decide
These are named in README.md or NOTES.md. I tried each, and it could hurt a user.
- **Unwanted edges that can't be spared fail the whole call,** with `NeededUnwanted`, which the ticket doesn't have. Case 1 with both A→C and B→C unwanted does so, as does an unwanted A→A with no other loop through A. It names one edge, so a user with many has to find them a call at a time. This is the open question in NOTES.md.
- **A small chart's paths can fill the memory.** A chain of 40,000 nodes whose first also points to all the others has 79,997 edges, and `reduce` took 6.3 GB. That's four times what half the size took. `thinned` took 0.04 s.
- **The way around that is slow for many paths.** README.md suggests `thinned` and then `path`, and doesn't say that even a short path costs more in a large graph. On a chain of 200,000 nodes with a shortcut over each, 20,000 paths of two edges took 4.7 s, and `reduce` found all 199,998 in 0.2 s.
- **A program that says `must not panic` or `must terminate` can't be released with this package.** Both were refused. The claims that README.md offers instead did work.

## 2027-01-06, at 1743e7d
I looked where the review above didn't, and found no wrong answer and no panic. There are two more speed bugs. The code hasn't changed, so that review's bugs and questions are still open.

### What I tried
All of it went through separate programs that import the package.
- One call's answer fed to the next, on 5,000 random graphs of 41 to 120 nodes: reducing twice, calling every dropped edge unwanted, retiring nothing, retiring in two steps or one, and rebuilding a graph between the steps. A plain table of who reaches whom judged the two ways of retiring, and `difference_from` between graphs with different nodes. All agreed.
- Large graphs with loops: chains of small loops, self-edges, a ring, a two-way star and a complete graph. Also grids, many pins, long unwanted lists that fail, nodes that differ only in their high bits, and retiring a few nodes or all but 300. Each took under 2 s, except the ring named below.
- A ranged Int, a variant that holds values, a byte array and a Char as nodes. A program that claims that its calls on those end and never panic was released, and `stet prove deps` passed there. A record with private fields works as a node too.
- The messages for bad pins, unwanted edges and nodes to retire, retiring every node, pinning every edge, and the demo.

### Bugs
Times are for the call alone, on a `Graph<Int>` from `stet build`, with nodes in rising order and edges in the order given. The counts of kept edges, bridges and dropped edges were right.

**1. Retiring one node takes quadratic time, in a chart that reduces in under a second.** README.md says that "retiring a few nodes usually costs up to twice what reducing does". The exception that it gives is where many nodes "each lead to many nodes by way of retired ones", but here the retired node has just two edges out. The chart is a tree with no loop or shortcut, so NOTES.md doesn't allow quadratic time either. It should take about a second.

The nodes are 0 to 2k+2. For each i below k there's i→k. Then come k→k+1 and k→k+2, and then for each i below k there's k+1→k+3+i. Retiring node k needs 2k bridges, each with a path of two edges.

| Nodes | Edges | `reduce` | `retire([k])` |
|-:|-:|-:|-:|
| 100,003 | 100,002 | 0.1 s | 5.3 s |
| 200,003 | 200,002 | 0.2 s | 22 s |
| 400,003 | 400,002 | 0.5 s | 80 s |

`after_retiring` is as slow. Without the one edge k→k+2, the largest took 0.5 s, and with every edge turned around it took 0.7 s.

A second input is worse, though it has one long shortcut, which NOTES.md allows to be slow. The nodes are 0 to 2k, with i→k for each i below k, then the chain from k to 2k, and then k→2k. Retiring k took 24 s for 100,001 nodes and 92 s for 200,001, where `reduce` took 0.14 s. Without k→2k, retiring took 0.2 s.

**2. Three terms with every edge between one term and the next aren't reduced in step with their size.** The nodes are 0 to 3w-1, in terms of w. Each node of the first two terms, in order, points to every node of the next term, in order. Nothing is dropped. README.md promises a time in step with the size for "a chart that's laid out in terms", and gives 1.6 s for a chain with 5,000,000 edges, so the largest should take seconds. The review above found that promise broken too, but this chart has no single hub and looks the same turned around, so try it after any cure for those.

| Nodes | Edges | `reduce` |
|-:|-:|-:|
| 1,500 | 500,000 | 0.4 s |
| 3,000 | 2,000,000 | 2.8 s |
| 6,000 | 8,000,000 | 46 s, and 61 s on another run |

### For the owner to decide
- **Self-edges make a large loop slow.** A ring of 40,000 nodes reduces in 0.02 s. With an edge from each node to itself as well, `thinned` took 14 s, about four times what half the size took. NOTES.md allows that for very large loops, but README.md's list of slow shapes doesn't have it.
- **A pin lasts for one call.** With A→B, B→C and A→C, `thinned` keeps a pinned A→C, and retiring from that result drops it unless it's pinned again. README.md says only that a graph "remembers nothing but its `nodes` and `edges`".
- **An importer has to take results apart to print, save or compare them.** The compiler refused to print a `Dropped` or a `Difference` of Texts, to write a `Dropped` as JSON, and to compare two graphs with `==`. Nothing promises those.
