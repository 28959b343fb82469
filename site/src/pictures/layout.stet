// Where things go in the pictures, in CSS pixels.

// The cloth and the chart leave the same room above and below, so that their centimeters line up.
pub const end_margin = 28.0

const cloth_side_margin = 12.0

pub data Extent { width: F64 = 0.0, height: F64 = 0.0 }
pub data Area { left: F64, top: F64, width: F64, height: F64 }

// The cloth keeps its true shape, and is as large as there's room for.
pub fn cloth_area(room: Extent, width_cm: F64, length_cm: F64) -> Area {
  scale = min(
    (room.width - 2.0 * cloth_side_margin) / width_cm,
    (room.height - 2.0 * end_margin) / length_cm,
  )
  (width, height) = (width_cm * scale, length_cm * scale)
  Area { left: (room.width - width) / 2.0, top: (room.height - height) / 2.0, width, height }
}
