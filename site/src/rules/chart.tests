const map = """
    a5  Q4
  c3  d0@3  e1
    f6  g0~2
  """

test "a map gives its letters, heights, marks and lakes" {
  chart = Chart.parse(map, 2) else panic("the map wasn't read")
  expect chart.spell([0, 1, 2, 3, 4, 5, 6]) == "aqcdefg"
  expect chart.land.ground == [5, 4, 3, 0, 1, 6, 0]
  expect chart.land.depth == [0, 0, 0, 2, 1, 0, 2]
  expect chart.probe == 3 and chart.marked == [1]
  expect chart.land.grid.neighbors[3] == [0, 1, 2, 4, 5, 6]
}

test "a map is refused if a patch is malformed, or if the probe isn't afloat" {
  expect Chart.parse(each("a1 b0~1", "a1@1 b0", "a1 b0@x", "11 b0@1", ""), 1) is none
}
