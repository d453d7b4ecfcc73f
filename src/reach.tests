test "edges are followed in both directions, and round a ring" {
  edges = [Edge { a: 1, b: 0 }, Edge { a: 1, b: 2 }, Edge { a: 2, b: 0 }, Edge { a: 3, b: 4 }]
  expect reached(5, edges, [0]) == [true, true, true, false, false]
  expect reached(5, edges, [4, 4]) == [false, false, false, true, true]
  expect reached(5, edges, []) == [false; 5]
}

test "a long chain that's listed backward is reached to its end" {
  edges = List.filled_by(100_000, i => Edge { a: 100_000 - i, b: 99_999 - i })
  expect reached(100_001, edges, [0]).all(is_reached => is_reached)
}
