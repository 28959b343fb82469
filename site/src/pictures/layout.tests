import test_tabs { BoundingBox }
import ../rules/bundles { bundle_name }
import ../rules/patterns { Length }
import ../rules/windings { Winding }
import ../testing/chart_reading { are_apart }

const one_meter = Tape { length: 100, winding: Winding {} }

test "the cloth is limited by whichever way it fills first" {
  room = Extent { width: 424.0, height: 556.0 }
  expect cloth_area(room, 40.0, 100.0)
    == Area { left: 112.0, top: 28.0, width: 200.0, height: 500.0 }
  expect cloth_area(room, 200.0, 100.0)
    == Area { left: 12.0, top: 178.0, width: 400.0, height: 200.0 }
}

test "a chart with many bundles grows wider, rather than too fine to read" {
  room = Extent { width: 452.0, height: 556.0 }
  expect chart_layout(room, 20, one_meter).size == room
  expect chart_layout(room, 100, one_meter).size.width == 1552.0
}

type Width = Int where 100 <= it <= 4000
type BundleCount = Int where 1 <= it <= 320

// A part of a printed chart can begin at any bundle.
test "names have room apart from each other, however many there are" (
  width: Width,
  count: BundleCount,
) {
  first = each(0, 41, 82)
  chart = chart_layout(Extent { width: F64(width), height: 500.0 }, count, one_meter)
  boxes = List.filled_by(count, at => {
    area = chart.name_area(at, bundle_name(first + at))
    BoundingBox { x: area.left, y: area.top, width: area.width, height: area.height }
  })

  expect boxes.all(box => box.y >= 0.0 and box.y + box.height <= chart.lanes.top)
  for at in 1..count { expect are_apart(boxes[at - 1], boxes[at]) }
}

// The style sheet gives the pictures at least 384 pixels, and a scroll bar takes a few.
type Height = Int where 360 <= it <= 2000

test "every centimeter of the pattern is level with the cloth's, to a millimeter" (
  height: Height,
  length: Length,
  winding: Winding,
) {
  room = Extent { width: 4000.0, height: F64(height) }
  chart = chart_layout(room, 10, Tape { length, winding })
  picture = cloth_area(room, 10.0, F64(length + 2 * winding.fringe))
  cm_height = picture.height / F64(length + 2 * winding.fringe)
  for cm in 0..=length {
    level = picture.top + F64(winding.fringe + cm) * cm_height
    expect (chart.level_of(chart.tape.point(cm)) - level).abs() <= chart.height_of(1)
  }

  expect chart.lanes.top > 27.9 and chart.level_of(chart.tape.tip()) < room.height - 27.9
}

test "the ruler's numbers go from tip to tip, and are never crowded or far apart" (
  height: Height,
  length: Length,
  winding: Winding,
) {
  chart = chart_layout(Extent { width: 500.0, height: F64(height) }, 10, Tape { length, winding })
  numbered = chart.numbered().sorted()
  expect numbered[0] == 0 and numbered.last() == chart.tape.tip()
  for at in 1..numbered.size {
    expect chart.level_of(numbered[at]) - chart.level_of(numbered[at - 1]) > 11.9
    expect numbered[at] - numbered[at - 1] < 400
  }
}
