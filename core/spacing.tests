// Spreads markers of radius 5 on a loop of 100 steps, where each may slide by 30.
fn spread_freely(wishes: [Int]) -> List<Int> {
  low = wishes.map(wish => wish - 30)
  high = wishes.map(wish => wish + 30)
  spread(wishes, low, high, wishes.map(_ => 5), 100)
}

test "markers that don't collide stay where they are" {
  expect spread_freely([]) == []
  expect spread_freely([3, 13, 60, 93]) == [3, 13, 60, 93]
}

test "markers that collide give way equally" {
  expect spread_freely([20, 24, 70]) == [17, 27, 70]
  expect spread_freely([49, 50, 51]) == [40, 50, 60]
}

test "a push carries across the seam" { expect spread_freely([1, 50, 97]) == [4, 50, 94] }

test "a marker at its limit leaves the other to give way" {
  expect spread([20, 24], [20, 0], [50, 50], [5, 5], 100) == [20, 30]
}

test "a larger marker takes more room" {
  expect spread([50, 50], [0, 0], [99, 99], [5, 15], 100) == [40, 60]
}

test "a loop can be filled exactly" {
  expect spread([0, 1, 2], [-30, -30, -30], [30, 30, 30], [5, 5, 5], 30) == [-9, 1, 11]
}
