// A bundle whose bottom half reflects its top can be folded, so that each tie wraps both halves.
// Its ties are then those of the top half alone. Places here are the woven cloth's centimeters.
import ./dyes { Color }
import ./spans { Span }

pub spec fn can_fold(colors: [Color]) -> Bool {
  every cm in 0..colors.size { colors[cm] == colors[colors.size - 1 - cm] }
}

// The part of a bundle that ties are planned on. If the fold is within a centimeter, it has that
// one.
pub fn top_layer(colors: [Color], is_folded: Bool) -> [Color] {
  colors[..layer_length(colors.size, is_folded)]
}

pub fn layer_length(length: Size, is_folded: Bool) -> Size {
  claim if is_folded { length <= 2 * result <= length + 1 } else { result == length }

  if is_folded { length.ceil_div(2) } else { length }
}

// The centimeter of the top layer that this one is wrapped with, which may be itself.
pub fn tied_with(cm: Int, length: Size, is_folded: Bool) -> Int {
  claim result == if is_folded and 2 * cm >= length { length - 1 - cm } else { cm }

  if is_folded { min(cm, length - 1 - cm) } else { cm }
}

// Where these places of the top layer are when the bundle lies flat. One that reaches the fold runs
// on through it, and any other comes twice.
pub fn laid_flat(places: [Span], length: Size, is_folded: Bool) -> List<Span> {
  proved require every place in places {
    0 <= place.from < place.to <= layer_length(length, is_folded)
  }

  claim is_laid_flat(result, places, length, is_folded)

  if not is_folded { return places }
  var flat = List<Span>()
  for place in places {
    reflection = Span { from: length - place.to, to: length - place.from }
    if place.to < reflection.from {
      flat.extend([place, reflection])
    } else {
      flat.push(Span { from: place.from, to: reflection.to })
    }
  }

  flat
}

// Each centimeter is in as many of `flat` as the one that it's wrapped with is in `places`.
pub spec fn is_laid_flat(flat: [Span], places: [Span], length: Size, is_folded: Bool) -> Bool {
  if not is_folded { return flat == places }
  every cm: Int {
    flat.count(place => place.has(cm)) == places.count(place => place.has(min(cm, length - 1 - cm)))
  }
}
