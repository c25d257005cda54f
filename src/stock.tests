test "a jumper of exactly the length needed reaches, and one a millimetre short doesn't" {
  expect shortest_that_reaches([1000, 2000, 3000], 2000) == 2000
  expect shortest_that_reaches([1000, 2000, 3000], 2001) == 3000
}

test "the stock may be unsorted, and may repeat a length" {
  expect shortest_that_reaches([5000, 2000, 1000, 2000], 1500) == 2000
}

test "nothing is chosen if nothing reaches" {
  expect shortest_that_reaches([1000, 2000], 2001) is none
  expect shortest_that_reaches([], 0) is none
}
