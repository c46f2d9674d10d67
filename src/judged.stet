// The parts of a curve that a criterion can judge, in degrees from upright toward the curve's side.
//
// A curve gives its figures for these alone, and is traced so that each of them is accurate. So a
// criterion with other angles needs a row here, and nothing more in the curve.

// A curve begins at her rest, which is at a negative angle if she lists the other way. No heel is
// less than this, so what's judged from here is judged from her rest, wherever that is.
const from_rest = -90.0

// The angles between which an area is judged.
pub table AreaSpan | from: F64 | to: F64 {
  to_30            | from_rest | 30.0
  to_40            | from_rest | 40.0
  from_30_to_40    | 30.0      | 40.0
  whole            | from_rest | 90.0
}

// The angles from which a greatest lever is judged, lowest first. Each runs to the curve's end.
pub table LeverSpan | from: F64 {
  whole             | from_rest
  from_30           | 30.0
}
