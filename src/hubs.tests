import ./ranking { Ranking }

test "a shortlist has the targets that lead on, and just the dead ends that the hub points to" {
  var links: List<List<Size>> = [[3, 1, 2], [4], [], [], []], hubs = Hubs.new()
  ranks = Ranking.of(links).ranks
  expect hubs.shortlist(links, ranks, 0, ranks[4].term, [3, 4]) == [1, 3]
  expect hubs.shortlist(links, ranks, 0, ranks[2].term, [2]) == [2]

  links[0] = [1, 3]
  hubs.forget(0)
  expect hubs.shortlist(links, ranks, 0, ranks[2].term, [2]) == []
}
