// Finds the highest center of gravity at which a design meets every criterion.
import ./balance { Load }
import ./damage { Flooding }
import ./design { Design }
import ./heeling
import ./space { Place }
import ./stability { Fault }
import ./survey { Failure, Survey }

// A height above the baseline. The search is in whole millimeters, so that the figure that's
// printed is the very one that was tried.
pub type Millimeters = Int

pub fn meters(height: Millimeters) -> F64 { F64(height) / 1000.0 }

fn floored_millimeters(height: F64) -> Millimeters {
  (height * 1000.0).floor().to_int() else panic("a design's heights are in range")
}

// A height that fails, and why.
pub data Failing { height: Millimeters, failure: Failure }

pub type Limit =
  // She passes at `height`, and fails just above it. Rarely she fails at the keel too: a smaller
  // list can leave an opening on her high side nearer the water.
  | at(height: Millimeters, above: Failure, at_keel: Failing?)
  // She fails at each height that was tried, down to this one.
  | nowhere(Failing)

// The same weight with its center at another height. The liquids stay in their tanks, so it's the
// rest that has moved.
fn load_at(design: Design, height: Millimeters) -> Load {
  claim identical(result.volume, design.load.volume)
  claim identical(result.tanks, design.load.tanks)
  claim identical(result.center, Place {
    x: design.load.center.x,
    y: design.load.center.y,
    z: F64(height) / 1000.0,
  })

  Load { ..design.load, center: Place { ..design.load.center, z: meters(height) } }
}

fn intact_fault(design: Design, height: Millimeters) -> Fault? {
  stability.assess(design.hull, load_at(design, height), design.openings)
    .fault(design.criteria_for(:intact))
}

// Solves every case afresh, so the changes in list and trim are counted.
fn failure_at(design: Design, height: Millimeters) -> Failure? {
  claim if succeeds and Survey.of(design, load_at(design, height)) returns survey {
    (result is none) == (survey.first_failure(design) is none)
  }

  claim if succeeds and design.compartments.size == 0 {
    intact_fault(design, height) returns _
      and (result is none) == (intact_fault(design, height) is none)
  }

  // Most heights that are too great fail intact, which saves flooding anything.
  if intact_fault(design, height) is some(fault) { return Failure { case: :intact, fault } }
  Survey.of(design, load_at(design, height)).first_failure(design)
}

spec fn passes_at(design: Design, height: Millimeters) -> Bool {
  failure_at(design, height) returns _ and failure_at(design, height) returns none
}

spec fn fails_at(design: Design, height: Millimeters, why: Failure) -> Bool {
  failure_at(design, height) returns _
    and failure_at(design, height) returns some(failure)
    and identical(failure, why)
}

// Lower isn't always better, so the search steps down from the top.
const steps_down = 20

// From the keel up to a height at which she's lost, in even steps, and her present height too.
fn trial_heights(design: Design) -> List<Millimeters> {
  claim if succeeds { result.size > 0 and result.is_sorted() }
  claim if succeeds {
    (keel, top) = (result[0], result[result.size - 1])
    as_loaded = floored_millimeters(design.load.center.z)
    keel == min(floored_millimeters(design.hull.bounds.z.low), as_loaded)
      and heeling.settle(design.hull, load_at(design, top)) is :lost(_)
      and (every step in 0..20 { result.has(keel + (top - keel) * step / 20) })
      and (as_loaded >= top or result.has(as_loaded))
  }

  as_loaded = floored_millimeters(design.load.center.z)
  keel = min(floored_millimeters(design.hull.bounds.z.low), as_loaded)
  top = height_of_loss(design, keel)
  var trials = List.filled_by(steps_down, step => keel + (top - keel) * step / steps_down)
  if as_loaded < top { trials.push(as_loaded) }
  trials.push(top)
  prove trials[0] == keel and every height in trials { keel <= height <= top }
  trials.sorted()
}

pub fn highest(design: Design) -> Limit {
  claim if succeeds and result is :at(limit, above, _) {
    passes_at(design, limit) and fails_at(design, limit + 1, above)
  }

  // No trial that passes is above the limit, so there's no limit only if every trial fails.
  claim if succeeds {
    every height in trial_heights(design) {
      (result is :at(limit, _, _) and height <= limit)
        or (failure_at(design, height) returns _ and failure_at(design, height) is not none)
    }
  }

  // She's said to fail at the keel just when she does, and for that reason.
  claim if succeeds {
    keel = trial_heights(design)[0]
    match result {
      :nowhere(lowest) | :at(_, _, some(lowest)) =>
        lowest.height == keel and fails_at(design, keel, lowest.failure)
      :at(_, _, none) => passes_at(design, keel)
    }
  }

  trials = trial_heights(design)
  (keel, top) = (trials[0], trials[trials.size - 1])
  var lowest_failing = Failing {
    height: top,
    failure: failure_at(design, top) else panic("she's lost"),
  }

  for i, height in reverse trials {
    invariant lowest_failing.height == if i == trials.size { top } else { trials[i] }
    invariant fails_at(design, lowest_failing.height, lowest_failing.failure)
    invariant every j in i..trials.size {
      (failure_at(design, trials[j]) returns _ and failure_at(design, trials[j]) is not none)
    }

    if height >= lowest_failing.height { continue }
    lowest_failing = descend(design, lowest_failing, height, failure_at(design, height))
    if lowest_failing.height > height {
      at_keel = failure_at(design, keel).map(failure => Failing { height: keel, failure })
      return :at(lowest_failing.height - 1, lowest_failing.failure, at_keel)
    }
  }

  :nowhere(lowest_failing)
}

fn undivided(design: Design) -> Design { Design { ..design, compartments: [] } }

// The limit when nothing is flooded, which still tells a designer something if a damaged case is
// lost.
pub fn highest_intact(design: Design) -> Limit {
  claim if succeeds and result is :at(limit, _, _) {
    intact_fault(design, limit) is none and intact_fault(design, limit + 1) is not none
  }

  claim if succeeds {
    every height in trial_heights(undivided(design)) {
      (result is :at(limit, _, _) and height <= limit) or intact_fault(design, height) is not none
    }
  }

  found = highest(undivided(design))
  if found is :at(limit, _, _) {
    proof only_intact_counts(design, limit)
    proof only_intact_counts(design, limit + 1)
  }

  prove every height in trial_heights(undivided(design)) {
    (found is :at(limit, _, _) and height <= limit) or intact_fault(design, height) is not none
  } by {
    only_intact_counts(design, height)
  }

  found
}

proof fn only_intact_counts(design: Design, height: Millimeters) {
  claim if failure_at(undivided(design), height) returns failure {
    intact_fault(design, height) returns _
      and (failure is none) == (intact_fault(design, height) is none)
  }
}

// A height at which the intact ship is lost, as she is at any greater one.
fn height_of_loss(design: Design, keel: Millimeters) -> Millimeters {
  claim if succeeds {
    result > keel and heeling.settle(design.hull, load_at(design, result)) is :lost(_)
  }

  var rise = max(floored_millimeters(design.hull.bounds.z.size()), 1)
  while heeling.settle(design.hull, load_at(design, keel + rise)) is not :lost(_) { rise *= 2 }
  keel + rise
}

// Goes down from a height that fails, as far as `floor`, and stops just above one that passes. It
// halves each gap unless she fails alike at both ends, since she may pass between two faults.
fn descend(design: Design, from: Failing, floor: Millimeters, at_floor: Failure?) -> Failing {
  proved require floor < from.height and fails_at(design, from.height, from.failure)
  proved require if at_floor is some(failure) {
    fails_at(design, floor, failure)
  } else {
    passes_at(design, floor)
  }

  claim if succeeds {
    floor <= result.height <= from.height
      and fails_at(design, result.height, result.failure)
      and (result.height == floor or passes_at(design, result.height - 1))
  }

  gap = from.height - floor
  if at_floor is some(failure) and (gap == 1 or fails_alike(design, failure, floor, from.height)) {
    return Failing { height: floor, failure }
  }

  if gap == 1 { return from }
  middle = floor + gap / 2
  reached = descend(design, from, middle, failure_at(design, middle))
  if reached.height > middle { reached } else { descend(design, reached, floor, at_floor) }
}

// Whether the case that fails at one height has a fault in common at the other.
fn fails_alike(design: Design, failure: Failure, one: Millimeters, other: Millimeters) -> Bool {
  flooding = Flooding.of(failure.case, design.hull, design.compartments)
  stability.share_a_fault(
    flooding.assess(load_at(design, one), design.openings),
    flooding.assess(load_at(design, other), design.openings),
    design.criteria_for(failure.case),
  )
}
