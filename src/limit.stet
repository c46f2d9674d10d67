// Finds the highest center of gravity at which a design meets every criterion.
import ./balance { Load }
import ./body { Place }
import ./design { Design }
import ./heeling
import ./stability
import ./survey { Failure, Survey }

// A height above the baseline. The search is in whole millimeters, so that the figure that's
// printed is the very one that was tried.
pub type Millimeters = Int

pub fn meters(height: Millimeters) -> F64 { F64(height) / 1000.0 }

fn millimeters(height: F64) -> Millimeters {
  (height * 1000.0).floor().to_int() else panic("a design's heights are in range")
}

// A height that fails, and why.
pub data Failing { height: Millimeters, failure: Failure }

pub type Limit =
  // She passes at `height`, and fails just above it. Rarely she fails at the keel too: a smaller
  // list can leave an opening on her high side nearer the water.
  | at(height: Millimeters, above: Failure, at_keel: Failing?)
  // She fails at each height that was tried, down to this one.
  | nowhere(Failing)

// The same weight at another height.
fn load_at(design: Design, height: Millimeters) -> Load {
  Load { ..design.load, center: Place { ..design.load.center, z: meters(height) } }
}

// Solves every case afresh, so the changes in list and trim are counted.
fn failure_at(design: Design, height: Millimeters) -> Failure? {
  claim if succeeds and Survey.of(design, load_at(design, height)) returns survey {
    (result is none) == (survey.first_failure(design) is none)
  }

  load = load_at(design, height)

  // Most heights that are too great fail intact, which saves flooding anything.
  if stability.assess(design.hull, load, design.openings).fault(design.intact_criteria)
      is some(fault) {
    return Failure { flooded: none, fault }
  }

  Survey.of(design, load).first_failure(design)
}

// Lower isn't always better, so the search steps down from the top before it halves.
const steps_down = 20

pub fn highest(design: Design) -> Limit {
  claim if succeeds and result is :at(limit, _, _) {
    failure_at(design, limit) is none and failure_at(design, limit + 1) is not none
  }

  as_loaded = millimeters(design.load.center.z)
  keel = min(millimeters(design.hull.bounds.z.low), as_loaded)
  top = height_of_loss(design, keel)
  var trials = List.filled_by(steps_down, step => keel + (top - keel) * step / steps_down)
  if as_loaded < top { trials.push(as_loaded) }

  var lowest_failing = Failing {
    height: top,
    failure: failure_at(design, top) else panic("she's lost"),
  }

  for height in reverse trials.sorted() {
    if height >= lowest_failing.height { continue }
    if failure_at(design, height) is some(failure) {
      lowest_failing = Failing { height, failure }
    } else {
      above = first_failing(design, height, lowest_failing)
      at_keel = failure_at(design, keel).map(failure => Failing { height: keel, failure })
      return :at(above.height - 1, above.failure, at_keel)
    }
  }

  :nowhere(lowest_failing)
}

// The limit when nothing is flooded, which still tells a designer something if a damaged case is
// lost.
pub fn highest_intact(design: Design) -> Limit { highest(Design { ..design, compartments: [] }) }

// A height at which the intact ship is lost, as she is at any greater one.
fn height_of_loss(design: Design, keel: Millimeters) -> Millimeters {
  var rise = max(millimeters(design.hull.bounds.z.size()), 1)
  while heeling.settle(design.hull, load_at(design, keel + rise)) is not :lost(_) { rise *= 2 }
  keel + rise
}

// Halves the gap between a height that passes and a greater one that fails.
fn first_failing(design: Design, passing: Millimeters, failing: Failing) -> Failing {
  proved require passing < failing.height
  proved require failure_at(design, passing) is none
  proved require failure_at(design, failing.height) is not none

  claim if succeeds {
    failure_at(design, result.height - 1) is none and failure_at(design, result.height) is not none
  }

  var low = passing, high = failing
  while high.height - low > 1 {
    // One end always passes and the other fails, whatever happens between them.
    invariant failure_at(design, low) is none and failure_at(design, high.height) is not none

    height = low + (high.height - low) / 2
    if failure_at(design, height) is some(failure) {
      high = Failing { height, failure }
    } else {
      low = height
    }
  }

  high
}
