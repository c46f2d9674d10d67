// Hulls and helpers that several modules' tests share.
import ./balance { Load, Position }
import ./body { Body, Section }
import ./compartment { Compartment }
import ./outline { Outline, Point }
import ./space { Block, Place, Span }
import ./tank { Liquid, Tank }

pub type Percent = Int where 0 <= it <= 100

pub fn is_close(actual: F64, expected: F64, tolerance: F64 = 1e-6) -> Bool {
  (actual - expected).abs() <= tolerance
}

pub fn at(x: F64, y: F64, z: F64) -> Place { Place { x, y, z } }

pub fn block(x: (F64, F64), y: (F64, F64) = (-99.0, 99.0), z: (F64, F64) = (-99.0, 99.0)) -> Block {
  Block {
    x: Span { low: x.0, high: x.1 },
    y: Span { low: y.0, high: y.1 },
    z: Span { low: z.0, high: z.1 },
  }
}

pub fn section(x: F64, half: [(F64, F64)]) -> Section {
  outline = Outline.mirrored(half.map(((y, z)) => Point { y, z })) else panic("a tangled outline")
  Section { x, outline }
}

pub fn box(length: F64, beam: F64, depth: F64) -> Body {
  half = [(beam / 2.0, 0.0), (beam / 2.0, depth)]
  Body.of([section(0.0, half), section(length, half)])
}

// 40 m long, with a transom, a hard chine, flared sides and a sharp stem. Her bow is blended, and
// the rest is twisted plating, unless a repeated point makes it all blended.
pub fn launch(is_blended: Bool = false) -> Body {
  repeated: List<(F64, F64)> = if is_blended { [(4.0, 4.0)] } else { [] }
  Body.of([
    section(0.0, [(0.0, 1.0), (3.0, 1.5), (3.5, 4.0)]),
    section(15.0, [(0.0, 0.0), (3.5, 0.5), (4.0, 4.0)] + repeated),
    section(30.0, [(0.0, 0.0), (2.0, 1.0), (3.0, 4.5)]),
    section(40.0, [(0.0, 1.0), (0.0, 5.0)]),
  ])
}

// Flat plating from a point on the baseline to a V that's 40 m ahead, 8 m wide and 4 m deep.
pub fn pyramid() -> Body {
  Body.of([section(0.0, [(0.0, 0.0), (0.0, 0.0)]), section(40.0, [(0.0, 0.0), (4.0, 4.0)])])
}

// Liquid in the part of a hull that's inside a block, with nothing else in its way. The sea is
// fresh.
pub fn tank_in(hull: Body, block: Block, density: F64, fill: F64, name: Str = "tank") -> Tank {
  Tank.of(hull, Compartment { name, block, permeability: 1.0 }, Liquid { density, fill }, 1.0)
    else panic("it should hold something")
}

pub fn floated(hull: Body, load: Load, heel: F64) -> Position {
  balance.float_at(hull, load, heel, none) else panic("it should float")
}
