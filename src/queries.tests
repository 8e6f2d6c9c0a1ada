const chain: List<List<Size>> = [[1], [2], []]

test "no pair is named if each has a path" {
  expect first_unreachable(chain, []) is none
  expect first_unreachable(chain, [(1, 2), (0, 2), (0, 2)]) is none
}

test "the first pair without a path is named, whichever node it starts at" {
  expect first_unreachable(chain, [(0, 2), (2, 0), (1, 0), (0, 0)]) == 1
  expect first_unreachable(chain, [(0, 2), (0, 0), (1, 0), (2, 0)]) == 1
  expect first_unreachable(chain, [(1, 2), (0, 2), (1, 1), (1, 0)]) == 2
}
