// How much yarn there is to wind. Each figure is rounded up from its own exact sum.
import fields
import ./bundles { bundle_name, threads_in }
import ./designs { Design }
import ./plans { Plan }
import ./tapes { Tape }
import ./windings { Grist }

pub fn meters_in(mm: Int) -> Int {
  claim 1000 * (result - 1) < mm <= 1000 * result

  mm.ceil_div(1000)
}

// A yarn of 700 m per 100 g has 7,000 mm to the gram.
pub fn grams_in(mm: Int, grist: Grist) -> Int {
  claim 1000 * grist * (result - 1) < 100 * mm <= 1000 * grist * result

  mm.ceil_div(10 * grist)
}

// What to wind for one bundle.
pub data Skein { bundle: Text, threads: Int, meters: Int }

pub Skein is fields.Fields

pub fn skeins(plan: Plan, tape: Tape) -> List<Skein> {
  claim result.size == plan.bundles.size
  claim every at, skein in result {
    skein.bundle == bundle_name(at) and skein.threads == plan.bundles[at].threads.size
  }

  claim every skein in result {
    100 * (skein.meters - 1) < skein.threads * tape.cut_length() <= 100 * skein.meters
  }

  List.filled_by(plan.bundles.size, at => {
    threads = plan.bundles[at].threads.size
    Skein { bundle: bundle_name(at), threads, meters: meters_in(10 * threads * tape.cut_length()) }
  })
}

pub data Amount { meters: Int, grams: Int }

pub fn whole_warp(plan: Plan, tape: Tape) -> Amount {
  spec cm = threads_in(plan.bundles) * tape.cut_length()
  claim 100 * (result.meters - 1) < cm <= 100 * result.meters
  claim tape.winding.grist * (result.grams - 1) < cm <= tape.winding.grist * result.grams

  mm = 10 * plan.thread_count() * tape.cut_length()
  Amount { meters: meters_in(mm), grams: grams_in(mm, tape.winding.grist) }
}
