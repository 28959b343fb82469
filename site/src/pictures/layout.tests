import test_tabs { BoundingBox }
import ../chart_reading { are_apart }
import ../rules/bundles { bundle_name }

test "the cloth is limited by whichever way it fills first" {
  room = Extent { width: 424.0, height: 556.0 }
  expect cloth_area(room, 40.0, 100.0)
    == Area { left: 112.0, top: 28.0, width: 200.0, height: 500.0 }
  expect cloth_area(room, 200.0, 100.0)
    == Area { left: 12.0, top: 178.0, width: 400.0, height: 200.0 }
}

test "a chart with many bundles grows wider, rather than too fine to read" {
  room = Extent { width: 452.0, height: 556.0 }
  expect chart_layout(room, 20, 100).size == room
  expect chart_layout(room, 100, 100).size.width == 1552.0
}

type Width = Int where 100 <= it <= 4000
type BundleCount = Int where 1 <= it <= 320

// A part of a printed chart can begin at any bundle.
test "names have room apart from each other, however many there are" (
  width: Width,
  count: BundleCount,
) {
  first = each(0, 41, 82)
  chart = chart_layout(Extent { width: F64(width), height: 500.0 }, count, 100)
  boxes = List.filled_by(count, at => {
    area = chart.name_area(at, bundle_name(first + at))
    BoundingBox { x: area.left, y: area.top, width: area.width, height: area.height }
  })

  expect boxes.all(box => box.y >= 0.0 and box.y + box.height <= chart.lanes.top)
  for at in 1..count { expect are_apart(boxes[at - 1], boxes[at]) }
}
