// Threads shift a little as they go on the loom, and that gives ikat its feathered edges.
import random

// In millimeters.
pub type Slip = Int where 0 <= it <= 40

// How many millimeters each thread has slid down the cloth. A seed always gives the same ones.
pub fn slips(thread_count: Size, most: Slip, seed: u32) -> List<Int> {
  claim result.size == thread_count
  claim every slip in result { -most <= slip <= most }

  var rng = random.new(seed), found = List<Int>()

  // Neighbors tend to slide together, so a few of them share part of their slip, in percent.
  var shared = 0
  for _ in 0..thread_count {
    if rng.chance(0.4) { shared = rng.between(-65, 65) }
    found.push((shared + rng.between(-35, 35)) * most / 100)
  }

  found
}
