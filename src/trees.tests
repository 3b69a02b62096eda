test "a tree may have several coinages, and parents that are listed after their children" {
  expect Tree.of([:parent(1), :parent(2), :coinage, :coinage])?.generations == [2, 1, 0, 0]
  expect Tree.of([]) is not none
}

test "a cycle or a missing parent isn't a tree" {
  expect Tree.of([:parent(0)]) is none
  expect Tree.of([:coinage, :parent(2), :parent(3), :parent(2)]) is none
  expect Tree.of([:coinage, :parent(2)]) is none
}
