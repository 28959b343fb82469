// How much yarn there is to wind. Each figure is rounded up from its own exact sum.
import fields
import ./bundles { bundle_name, threads_in }
import ./lengths { Millimeters }
import ./plans { Plan }
import ./tapes { Tape }
import ./windings { Grist }

pub fn meters_in(length: Millimeters) -> Int {
  claim Millimeters(1000) * (result - 1) < length <= Millimeters(1000) * result

  length.ceil_div(1000)
}

// A yarn of 700 m per 100 g has 7,000 mm to the gram.
pub fn grams_in(length: Millimeters, grist: Grist) -> Int {
  spec per_100_g = Millimeters(1000) * grist
  claim per_100_g * (result - 1) < 100 * length <= per_100_g * result

  length.ceil_div(Millimeters(10) * grist)
}

// What to wind for one bundle.
pub data Skein { bundle: Text, threads: Int, meters: Int }

pub Skein is fields.Fields

pub fn skeins(plan: Plan, tape: Tape) -> List<Skein> {
  claim result.size == plan.bundles.size
  claim every at, skein in result {
    skein.bundle == bundle_name(at) and skein.threads == plan.bundles[at].threads.size
  }

  claim every skein in result {
    exact = skein.threads * tape.cut_length()
    Millimeters(1000) * (skein.meters - 1) < exact <= Millimeters(1000) * skein.meters
  }

  List.filled_by(plan.bundles.size, at => {
    threads = plan.bundles[at].threads.size
    Skein { bundle: bundle_name(at), threads, meters: meters_in(threads * tape.cut_length()) }
  })
}

pub data Amount { meters: Int, grams: Int }

pub fn whole_warp(plan: Plan, tape: Tape) -> Amount {
  spec exact = threads_in(plan.bundles) * tape.cut_length()
  spec gram = Millimeters(10) * tape.winding.grist
  claim Millimeters(1000) * (result.meters - 1) < exact <= Millimeters(1000) * result.meters
  claim gram * (result.grams - 1) < exact <= gram * result.grams

  length = plan.thread_count() * tape.cut_length()
  Amount { meters: meters_in(length), grams: grams_in(length, tape.winding.grist) }
}
