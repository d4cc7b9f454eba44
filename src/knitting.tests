import ./chart { Stitch, Width }

fn two_rows(width: Width, lower: [List<Stitch>]) -> Chart {
  Chart { width, holders: List.filled(width, List<Stitch>()) + lower }
}

test "a chart has to have a split, a merge and a crossing" {
  expect splits_merges_and_crosses(two_rows(4, [[1], [0], [2], [2, 3]]))
  expect not splits_merges_and_crosses(two_rows(4, [[1], [0], [], [2, 3]]))
  expect not splits_merges_and_crosses(two_rows(4, [[1], [0], [2], [2]]))
  expect not splits_merges_and_crosses(two_rows(4, [[0], [0], [2], [2, 3]]))
  expect not splits_merges_and_crosses(two_rows(4, [[1], [1], [2], [2, 3]]))
}
