import ./layout

test "she starts down the west side, and comes round again in nine seconds" {
  var walker = Walker(), visited = List<Int>()
  for _ in 0..13 {
    visited.push(walker.patch())
    walker.walk(750)
  }

  expect visited == [11, 10, 9, 8, 7, 6, 5, 4, 3, 2, 1, 0, 11]
}

test "a step holds her for a moment, and she can turn back" {
  var walker = Walker()
  walker.stamp()
  walker.walk(450 + 375)
  expect walker.patch() == 11
  walker.walk(1)
  expect walker.patch() == 10
  walker.turn()
  walker.walk(751)
  expect walker.patch() == 0
}

test "she's drawn within the patch that she would tread, all the way round" {
  var walker = Walker()
  for _ in 0..9000 {
    expect (walker.angle() - layout.angle_of(walker.patch())).abs() <= tau / 24.0 + 0.000001
    walker.walk(1)
  }
}
