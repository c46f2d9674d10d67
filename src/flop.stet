// A lolling ship that's pushed past upright doesn't capsize. She climbs to a crest, and then flops
// to a loll on the other side.
import ./balance { Load, Position }
import ./body { Body }
import ./heeling { Roll, Side }
import ./opening { Opening, any_may_dip }

// Her way from her rest to a loll on this side, or none if she has no such second balance to look
// for. If an opening dips on the way, one of the positions shows it.
pub fn way_over(
  body: Body,
  load: Load,
  openings: [Opening],
  upright: Position,
  rest: Position,
  side: Side,
) -> Roll? {
  proved require balance.is_floating(body, load, upright) and balance.is_floating(body, load, rest)
  proved require upright.heel == 0.0

  claim if succeeds and result is some(way) and way.stop is :at(loll) {
    heeling.leads(body, load, way.passed + [loll], rest, loll)
  }

  claim if succeeds and (upright.stiffness >= 0.0 or side.angle(rest) >= 0.0) { result is none }

  if upright.stiffness >= 0.0 or side.angle(rest) >= 0.0 { return none }

  // The climb chooses no side, so it allows only for rounding (see tie.stet).
  rounding = balance.rounding_allowance(body)
  climb = heeling.roll(
    body,
    load,
    rest,
    side,
    next => side.righting_lever(next) > rounding,
    (near, far) => any_may_dip(openings, near, far),
  )
  if climb.stop is :lurched(next) and next.heel.abs() < rest.heel.abs() { return climb }
  :at(crest) = climb.stop else return none

  // A crest that's further from upright than her rest ends her curve, with no loll beyond it.
  if crest.heel.abs() >= rest.heel.abs() { return none }

  // With no lever upright, that's the true crest, and the climb stopped just short of it.
  top = if upright.lever.abs() <= rounding and crest.heel.abs() < 1.0 { upright } else { crest }
  fall = heeling.fall(body, load, top, side, (near, far) => any_may_dip(openings, near, far))
  proof heeling.just_beyond_is_near(side, climb.passed[climb.passed.size - 1], crest)
  proof heeling.upright_is_near(side, climb.passed[climb.passed.size - 1], crest, upright)

  Roll { passed: climb.passed + fall.passed, stop: fall.stop }
}
