// Which stripe gets a drawing. A link or another tab can change the design while it's being drawn.
import ./stripes { Stripe }

// What has become of the stripe that the weaver agreed to.
pub type Fate = as_it_was | changed | removed

// The stripe at `at` can take the drawing, but unless it's as it was, the weaver has to be asked.
pub data Destination { at: Int, fate: Fate }

// It's the stripe that has the agreed one's id now, or else the one that's being edited. The id
// alone doesn't make it the same stripe, since every design has the same ids.
pub fn destination_for(agreed: Stripe, stripes: [Stripe], being_edited: Int) -> Destination {
  at = stripes.find_where(stripe => stripe.id == agreed.id)
    else return Destination { at: being_edited, fate: :removed }
  Destination { at, fate: if stripes[at] == agreed { :as_it_was } else { :changed } }
}
