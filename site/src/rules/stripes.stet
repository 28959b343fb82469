// A stripe runs the whole length of the cloth, and repeats one motif.
import json { Json }
import ./dyes { Color }
import ./motifs { Motif }
import ./tiles { Part, Tile }

// A thread's planned color at each centimeter, from the top of the cloth.
pub type Thread = List<Color>

pub type ThreadsPerCell = Int where 1 <= it <= 12
pub type CmPerCell = Int where 1 <= it <= 4

pub data Colors { ground: Color, outline: Color, fill: Color, accent: Color }

pub Colors is Json

pub fn Colors.of_part(self, part: Part) -> edit Color {
  match part {
    :ground => @ground
    :outline => @outline
    :fill => @fill
    :accent => @accent
  }
}

pub data Stripe {
  key id: Int,
  motif: Motif,
  colors: Colors,
  threads_per_cell: ThreadsPerCell = 4,
  cm_per_cell: CmPerCell = 1,
  is_dropped: Bool = false,
  is_flipped: Bool = false,

  // The weaver's own drawing takes the place of the motif.
  drawing: Tile? = none,
}

pub Stripe is Json

pub fn Stripe.tile(self) -> Tile { @drawing else @motif.tile() }

pub fn Stripe.label(self) -> Text {
  if @drawing is none { @motif.label } else { "Your own" }
}

pub spec fn Stripe.thread_count(self) -> Int { @tile().width() * @threads_per_cell }

// The threads from left to right.
pub fn Stripe.threads(self, length: Size) -> List<Thread> {
  claim result.size == @thread_count() and result.size > 0
  claim every thread in result { thread.size == length }

  // Each column of the motif has its own threads, in the stripe's colors.
  spec motif = @tile()
  claim every at, thread in result {
    every cm, color in thread {
      color == @colors.of_part(
        motif.part_at(at / @threads_per_cell, @row_at(cm, length, motif.height()))
      )
    }
  }

  tile = @tile()
  var threads = List<Thread>()
  for column in 0..tile.width() {
    invariant threads.size == column * @threads_per_cell

    thread = List.filled_by(
      length,
      cm => @colors.of_part(tile.part_at(column, @row_at(cm, length, tile.height()))),
    )
    threads.append(List.filled(@threads_per_cell, thread))
  }

  threads
}

// A repeat begins at the middle of the cloth, so that both ends are cut off alike. A half drop
// moves the stripe by half a repeat.
fn Stripe.row_at(self, cm: Int, length: Int, height: Int) -> Int {
  drop = if @is_dropped { height / 2 } else { 0 }
  row = ((cm - length.ceil_div(2)).floor_div(@cm_per_cell) + drop).floor_mod(height)
  if @is_flipped { height - 1 - row } else { row }
}
