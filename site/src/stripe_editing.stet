// Which stripe is being edited, and the changes to the list of stripes.
import extra/sortable
import ./rules/patterns { max_stripes }
import ./rules/stripes { Stripe }
import ./studio

var chosen_id: Int? = none

// Until a stripe is chosen, or if that one has gone, it's the last.
pub live index = studio.pattern.stripes.find_where(stripe => stripe.id == @chosen_id)
  else (studio.pattern.stripes.size - 1)

pub live stripe = studio.pattern.stripes[@index]
pub live can_add = studio.pattern.stripes.size < max_stripes
pub live can_remove = studio.pattern.stripes.size > 1

// The stripe that's shown is then the chosen one, so that it doesn't change when the stripes move.
task keep_choice {
  restart on @stripe.id

  choose(@stripe.id)
}

pub fn choose(id: Int) { @chosen_id = id }

pub fn add() {
  if not @can_add { return }
  at = @index
  studio.change(it => it.pattern = it.pattern.with_copy_of(at))
  choose(studio.pattern.stripes[at].id)
}

pub fn remove(id: Int) {
  if @can_remove {
    studio.change(it => it.pattern.stripes.retain(other => other.id != id))
  }
}

pub fn reorder(move: sortable.Move<Int>) {
  var stripes = studio.pattern.stripes
  move.apply(edit stripes, other => other.id)
  studio.change(it => it.pattern.stripes = stripes)
}

pub fn change(make_change: fn(edit Stripe)) {
  at = @index
  studio.change(it => make_change(edit it.pattern.stripes[at]))
}

pub fn adjust(make_change: fn(edit Stripe)) {
  at = @index
  studio.adjust(it => make_change(edit it.pattern.stripes[at]))
}
