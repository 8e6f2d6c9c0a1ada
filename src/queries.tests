const chain: List<List<Size>> = [[1], [2], []]

test "no pair is named if each has a path" {
  pick = each(Pick.all)
  expect find_unreachable(chain, [], pick) is none
  expect find_unreachable(chain, [(1, 2), (0, 2), (0, 2)], pick) is none
}

test "the first pair without a path is named, whichever node it starts at" {
  expect find_unreachable(chain, [(0, 2), (2, 0), (1, 0), (0, 0)], :first_listed) == 1
  expect find_unreachable(chain, [(0, 2), (0, 0), (1, 0), (2, 0)], :first_listed) == 1
  expect find_unreachable(chain, [(1, 2), (0, 2), (1, 1), (1, 0)], :first_listed) == 2
}

test "the other pick is the first of those that start at the lowest node" {
  expect find_unreachable(chain, [(0, 2), (2, 0), (1, 0), (0, 0)], :lowest_source) == 3
  expect find_unreachable(chain, [(2, 0), (1, 2), (1, 1), (1, 0)], :lowest_source) == 2
}
