// A bundle whose bottom half reflects its top can be folded, so that each tie wraps both halves.
// Its ties are then those of the top half alone. Places here are the woven cloth's centimeters.
import ./dyes { Color }

pub spec fn can_fold(colors: [Color]) -> Bool {
  every cm in 0..colors.size { colors[cm] == colors[colors.size - 1 - cm] }
}

// The part of a bundle that ties are planned on. If the fold is within a centimeter, it has that
// one.
pub fn top_layer(colors: [Color], is_folded: Bool) -> [Color] {
  colors[..layer_length(colors.size, is_folded)]
}

pub fn layer_length(length: Size, is_folded: Bool) -> Size {
  claim if is_folded { length <= 2 * result <= length + 1 } else { result == length }

  if is_folded { length.ceil_div(2) } else { length }
}

// The centimeter of the top layer that this one is wrapped with, which may be itself.
pub fn tied_with(cm: Int, length: Size, is_folded: Bool) -> Int {
  claim result == if is_folded and 2 * cm >= length { length - 1 - cm } else { cm }

  if is_folded { min(cm, length - 1 - cm) } else { cm }
}
