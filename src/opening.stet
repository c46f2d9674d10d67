// Vents and hatches, and whether they let the sea in.
import ./balance { Position }
import ./sample
import ./space { Place }

pub data Opening { name: Text, place: Place, is_sealed: Bool }

// An opening that's exactly at the surface has gone under.
fn Opening.lets_water_in(self, position: Position) -> Bool {
  height = position.water.axes.turn(@place.y, @place.z).v
  not @is_sealed and not (height > position.water.level_at(@place.x))
}

// A waterline is known only to about a micrometer, so an opening that's nearer may be at it.
pub fn Opening.is_awash(self, position: Position) -> Bool {
  @lets_water_in(position) or (not @is_sealed and position.freeboard(@place).value <= 1e-6)
}

// Whether it could go under and come out again, between two positions in which it's dry.
fn Opening.may_dip(self, near: Position, far: Position) -> Bool {
  (first, second) = (near.freeboard(@place), far.freeboard(@place))
  not @is_sealed
    and first.value > 0.0
    and second.value > 0.0
    and sample.may_dip_to_zero(first, second, (far.heel - near.heel).to_radians())
}

pub fn any_may_dip(openings: [Opening], near: Position, far: Position) -> Bool {
  openings.any(opening => opening.may_dip(near, far))
}

pub fn first_under(openings: [Opening], position: Position) -> read Opening? {
  openings.first_where(opening => opening.lets_water_in(position))
}

// Every unsealed opening is above the surface.
pub spec fn is_watertight(openings: [Opening], position: Position) -> Bool {
  every opening in openings {
    opening.is_sealed
      or position.water.axes.turn(opening.place.y, opening.place.z).v
        > position.water.level_at(opening.place.x)
  }
}
