// Threads that need the same colors in the same places are tied and dyed as one bundle.
import ./stripes { Thread }

// `threads` has their indexes in the warp, counting from 0 at the left.
pub data Bundle { colors: Thread, threads: List<Int> }

pub spec fn threads_in(bundles: [Bundle]) -> Int { bundles.sum(bundle => bundle.threads.size) }

pub spec fn times_bundled(thread: Int, bundles: [Bundle]) -> Int {
  bundles.sum(bundle => bundle.threads.count(it => it == thread))
}

// The bundles' threads are numbered from 0, with none skipped and none repeated.
pub spec fn has_each_thread_once(bundles: [Bundle]) -> Bool {
  all_fit = every bundle in bundles {
    every thread in bundle.threads { 0 <= thread < threads_in(bundles) }
  }

  all_fit and every thread in 0..threads_in(bundles) { times_bundled(thread, bundles) == 1 }
}

// The bundles, in the order that their first threads come in the warp.
pub fn bundle_up(warp: [Thread]) -> List<Bundle> {
  // Every thread is in exactly one bundle, and is listed there once.
  claim threads_in(result) == warp.size
  claim every thread in 0..warp.size {
    result.sum(bundle => bundle.threads.count(it => it == thread)) == 1
  }

  // Threads share a bundle only if their planned colors match all along.
  claim every bundle in result {
    every thread in bundle.threads { 0 <= thread < warp.size and warp[thread] == bundle.colors }
  }

  // Nobody has to tie an empty bundle, or the same one twice.
  claim every bundle in result { bundle.threads.size > 0 }
  claim every later in 0..result.size {
    every earlier in 0..later { result[earlier].colors != result[later].colors }
  }

  var bundles = List<Bundle>()
  for thread, colors in warp {
    if bundles.find_where(bundle => bundle.colors == colors) is some(at) {
      bundles[at].threads.push(thread)
    } else {
      bundles.push(Bundle { colors, threads: [thread] })
    }
  }

  bundles
}

// Bundles are lettered as a spreadsheet's columns are, since threads and centimeters have numbers.
pub fn bundle_name(index: Int) -> Text {
  letter = "{Char(u8(Int('A') + index % 26))}"
  if index < 26 { letter } else { bundle_name(index / 26 - 1) + letter }
}
