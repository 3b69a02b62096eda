test "a search goes round cycles, and only through what's passable" {
  links: Links = [[1], [0, 2], [3], [], [0]]
  expect reached(links, [0], [true, true, true, true, true]) == [true, true, true, true, false]
  expect reached(links, [0, 2], [true, true, false, true, true])
    == [true, true, false, false, false]
  expect reached([], [], []).is_empty()
}

expect reversed([[1, 2], [2], []]) == [[], [0], [0, 1]]
