// Where the threads are on their way between their bundles and their places in the cloth.
import ../rules/worksheets { Handful }

// When they're gathered, this share of the width is left as gaps between the bundles.
const gap_share = 0.3

// `left` and `width` are shares of the cloth's width.
pub data Strand { handful: Handful, left: F64, width: F64 }

// `spread` goes from 0, in bundles, to 1, woven.
pub fn strands(handfuls: [Handful], spread: F64) -> List<Strand> {
  by_bundle = handfuls.sorted_by(handful => handful.bundle)
  thread_count = F64(handfuls.sum(handful => handful.threads.to - handful.threads.from))
  gap = gap_share / F64(by_bundle[by_bundle.size - 1].bundle + 1)

  var found = List<Strand>(), gathered_so_far = 0.0
  for handful in by_bundle {
    woven_left = F64(handful.threads.from) / thread_count
    woven_width = F64(handful.threads.to) / thread_count - woven_left
    left = gathered_so_far + gap * (F64(handful.bundle) + 0.5)
    width = woven_width * (1.0 - gap_share)
    found.push(Strand {
      handful,
      left: left + (woven_left - left) * spread,
      width: width + (woven_width - width) * spread,
    })

    gathered_so_far += width
  }

  found
}
