# leangraph
A Stet package that removes the redundant edges of a directed graph. SPEC.md describes it.
