// Writes small graphs briefly. Each node is a letter, so "AX" is the edge from A to X.

import leangraph { Graph }

pub fn letters(word: Str) -> List<Char> { word.char_list() }

pub fn arrows(words: Str) -> List<(Char, Char)> {
  words.words().map(word => (letters(word)[0], letters(word)[1]))
}

pub fn chart(nodes: Str, edges: Str) -> Graph<Char> {
  Graph<Char>.new(letters(nodes), arrows(edges))
}

pub fn spelled(nodes: [Char]) -> Text { nodes.map(node => "{node}").join("") }

pub fn explained(edge: (Char, Char), path: [Char]) -> Text { "{edge.0}{edge.1} by {spelled(path)}" }
