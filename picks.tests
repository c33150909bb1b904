expect strides(10, 3) == [[9, 8, 7], [9, 6, 3]]
expect spreads(9, 5) == [[8, 7, 6, 5, 4], [8, 5, 3, 2, 1], [8, 4, 2, 1, 0]]
expect doublings(11, 30) == [7, 3, 1, 0]
expect doublings(13, 30) == [11, 5, 2]
expect skipped_by([9, 8, 7]) == []
expect skipped_by([3, 1, 0]) == [2]
expect skipped_by([8, 5, 2]) == [7, 6, 4, 3]
expect skipped_by([2000, 1000, 0]) == List.filled_by(20, at => 1999 - 100 * at)
