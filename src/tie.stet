// Ties. In a tie, her lever is too short to say which way she'd go, so a rule has to choose.
//
// There are two kinds:
// - In a tie in heel, nothing favors a side. If she's stable there, she stays. If she isn't,
//   `heeling.settle` tries starboard and then port. This costs no credit, since she's judged from
//   her loll on each side.
// - In a tie fore and aft, she's unstable in trim and nothing favors an end. The bow is tried, and
//   then the stern. Her openings are then tried with only that end down, so each position from
//   there on `is_past_tie`, and earns no credit.
//
// How short is too short depends on what's being decided:
// - Which way she lolls, or whether a fall has stopped: `cutting_allowance`. Where she's unstable,
//   the least lever decides a whole loll, so one that may be an error mustn't count.
// - Whether a stable ship lists: `rounding_allowance`. There a slight error gives a slight list.
// - Where the lever changes its sign, in `heeling.roll` and on the climb in `flop.way_over`:
//   `rounding_allowance`. Those choose no side. They look for a zero of the lever as it's worked
//   out, and only have to stop short of where its sign is rounding. The longer allowance would take
//   any short lever for a crest, even right beside a slight loll.
// - Which end goes down: `trimming_allowance`, which leaves nothing for cutting.
part of balance

// A heeling lever as short as this may be nothing but rounding.
pub fn rounding_allowance(body: Body) -> F64 { 1e-9 * body.bounds.y.size() }

// One as short as this may come from rounding, and from cutting compartments and tanks out of
// twisted plating. If none was cut from that, the two allowances are equal.
pub fn cutting_allowance(body: Body, load: Load) -> F64 {
  stray =
    body.stray_volume() + load.tanks.sum(tank => tank.relative_density * tank.space.stray_volume())
  rounding_allowance(body) + stray / load.volume * body.bounds.y.size() / 2.0
}

// A trimming lever as short as this counts as none, and the search for a trim stops there.
fn trimming_allowance(body: Body) -> F64 { target_error * body.bounds.x.size() }

pub fn is_tie_in_heel(body: Body, load: Load, position: Position) -> Bool {
  position.lever.abs()
    <= if position.stiffness < 0.0 {
      cutting_allowance(body, load)
    } else {
      rounding_allowance(body)
    }
}

// A crest is a tie in heel at which she's unstable, and so can't rest.
pub fn is_on_crest(body: Body, load: Load, position: Position) -> Bool {
  position.stiffness < 0.0 and is_tie_in_heel(body, load, position)
}

// Moves the waterline to a stable trim, from one that's balanced but unstable. That's a tie fore
// and aft if a nudge either way would carry her on.
fn leave_unstable_trim(
  body: Body,
  load: Load,
  edit water: Waterline,
  edit surfaces: [Place],
) -> Trim {
  // Where a balance has only just been lost, the lever touches zero, and she goes on past it.
  (bow, stern) = (Nudge.of(body, load, water, 0.1), Nudge.of(body, load, water, -0.1))
  if bow.lever * stern.lever > 0.0 {
    water = if bow.lever < 0.0 { bow.water } else { stern.water }
    return if pitch(body, load, edit water, edit surfaces) is :rising(_) {
      :found
    } else {
      :upended
    }
  }

  for nudge in [bow, stern] {
    water = nudge.water
    if pitch(body, load, edit water, edit surfaces) is :rising(_) { return :tie }
  }

  :upended
}

// A waterline that's trimmed a little further, and the trimming lever there.
data Nudge { water: Waterline, lever: F64 }

fn Nudge.of(body: Body, load: Load, from: Waterline, degrees: F64) -> Nudge {
  var water = Waterline { ..from, slope: (from.slope.atan() + degrees.to_radians()).tan() }
  var surfaces = first_guesses(load)
  afloat = sink(body, load, edit water, edit surfaces)
  Nudge { water, lever: trimming_lever(load, afloat, water.slope) }
}
