// A pattern is what the weaver wants the cloth to look like. Its warp is every thread of that.
import json { Json }
import ./stripes { Stripe, Thread }

pub const max_stripes = 8

pub type Length = Int where 40 <= it <= 240

pub table Mirror | label: Str {
  off            | "Not mirrored"
  centered       | "Around the last stripe"
  beyond         | "After the last stripe"
}

pub Mirror is Json

pub data Pattern {
  stripes: List<Stripe>,
  length: Length = 120,
  across: Mirror = :off,
  mirrors_ends: Bool = false,
}
  where 1 <= stripes.size <= max_stripes
    and Set.of(stripes.map(stripe => stripe.id)).size == stripes.size

pub Pattern is Json

// The threads in the order that they go on the loom, from left to right.
pub fn Pattern.warp(self) -> List<Thread> {
  spec laid = @stripes.flat_map(stripe => stripe.threads(@length))
  spec last_stripe = @stripes[@stripes.size - 1]
  claim result.size == match @across {
    :off => laid.size
    :centered => 2 * laid.size - last_stripe.thread_count()
    :beyond => 2 * laid.size
  }

  // Mirroring never makes a cloth narrower or shorter than its stripes.
  claim result.size >= laid.size > 0
  claim every thread in result { thread.size == @length }

  // These are the stripes' own threads, as far as the middle of each way that's mirrored.
  claim every at, thread in result {
    every cm, color in thread {
      if (@across == :off or 2 * at < result.size) and (not @mirrors_ends or 2 * cm < @length) {
        color == laid[at][cm]
      }
    }
  }

  // The rest is their reflection.
  claim if @across != :off {
    every at in 0..result.size { result[at] == result[result.size - 1 - at] }
  }

  claim if @mirrors_ends {
    every thread in result {
      every cm in 0..thread.size { thread[cm] == thread[thread.size - 1 - cm] }
    }
  }

  var threads = List<Thread>(), last_width = 0
  for at, stripe in @stripes {
    invariant threads == @stripes[..at].flat_map(done => done.threads(@length))
    invariant at == 0
      or (last_width == @stripes[at - 1].thread_count() and 0 < last_width <= threads.size)

    next = stripe.threads(@length)
    last_width = next.size
    threads.append(next)
  }

  if @mirrors_ends {
    threads = threads.map(thread => reflected(thread, thread.size))
  }

  match @across {
    :off => threads
    :centered => reflected(threads, 2 * threads.size - last_width)
    :beyond => reflected(threads, 2 * threads.size)
  }
}

// Whether mirroring from side to side leaves out any thread of the stripes. It does if a lopsided
// stripe is in the middle.
pub fn Pattern.loses_threads(self) -> Bool {
  unmirrored = Pattern { ..self, across: :off }.warp()
  @warp()[..unmirrored.size] != unmirrored
}

// A list of this size that follows `items` as far as its middle, and then goes back again.
fn reflected<T: Copy>(items: [T], size: Size) -> List<T> {
  require size <= 2 * items.size

  List.filled_by(size, at => items[min(at, size - 1 - at)])
}

// The pattern with a copy of one stripe just before it. The copy is dropped by half a repeat from
// the original, as neighboring rows of a motif usually are.
pub fn Pattern.with_copy_of(self, at: Int) -> Pattern {
  require @stripes.size < max_stripes

  var id = 0
  while @stripes.any(stripe => stripe.id == id) { id += 1 }
  added = Stripe { ..@stripes[at], id, is_dropped: not @stripes[at].is_dropped }
  Pattern { ..self, stripes: @stripes[..at] + [added] + @stripes[at..] }
}
