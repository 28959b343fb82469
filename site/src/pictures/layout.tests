test "the cloth is limited by whichever way it fills first" {
  room = Extent { width: 424.0, height: 556.0 }
  expect cloth_area(room, 40.0, 100.0)
    == Area { left: 112.0, top: 28.0, width: 200.0, height: 500.0 }
  expect cloth_area(room, 200.0, 100.0)
    == Area { left: 12.0, top: 178.0, width: 400.0, height: 200.0 }
}

test "a chart with many bundles grows wider, rather than too fine to read" {
  room = Extent { width: 452.0, height: 556.0 }
  expect chart_layout(room, 20, 100).size == room
  expect chart_layout(room, 100, 100).size.width == 1552.0
}
