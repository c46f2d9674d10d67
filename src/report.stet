// Words the results for a terminal.
import unicode
import ./balance { Position }
import ./design { Design }
import ./heeling { Loss, Rest }

pub fn text(design: Design, outcome: Rest) -> Text {
  [design.name + "\n", loading(design), "Intact\n" + floating(design, outcome)].join("\n")
}

fn loading(design: Design) -> Text {
  center = design.load.center
  "Loading\n" + listing([
    ["Weight", "{design.mass.to_fixed(3)} t, in water of {design.water_density} t/m3"],
    ["Center of gravity", "x {meters(center.x)}, y {meters(center.y)}, z {meters(center.z)} (KG)"],
  ])
}

fn floating(design: Design, outcome: Rest) -> Text {
  match outcome {
    :lost(loss) => "  {lost(loss)}\n"
    :afloat(upright, rest) => {
      [aft, middle, fore] = drafts(design, rest)
      listing([
        ["Draft", "{meters(aft)} aft, {meters(middle)} midships, {meters(fore)} forward"],
        ["Trim", leaning(rest.trim(), "by the bow", "by the stern")],
        ["Heel", leaning(rest.heel, "to starboard", "to port")],
        ["GM upright", meters(upright.stiffness)],
      ])
    }
  }
}

table lost(loss: Loss) -> Str {
  :sinks    => "LOST: sinks"
  :upends   => "LOST: goes down by one end"
  :capsizes => "LOST: capsizes"
}

// At the aftmost section, halfway along, and at the foremost section.
fn drafts(design: Design, rest: Position) -> [F64; 3] {
  ends = design.hull.bounds.x
  [rest.draft_at(ends.low), rest.draft_at(ends.middle()), rest.draft_at(ends.high)]
}

fn leaning(angle: F64, if_positive: Str, if_negative: Str) -> Text {
  size = fixed(angle.abs(), 2)
  if size == "0.00" {
    "none"
  } else {
    "{size} deg {if angle > 0.0 { if_positive } else { if_negative }}"
  }
}

fn meters(length: F64) -> Text { "{fixed(length, 3)} m" }

// A value that rounds to zero has no sign.
fn fixed(value: F64, places: u8) -> Text {
  size = value.abs().to_fixed(places)
  if value < 0.0 and size != 0.0.to_fixed(places) { "-{size}" } else { size }
}

fn listing(rows: [List<Text>], alignments: [unicode.Align] = []) -> Text {
  unicode.format_table(rows, alignments).lines().map(line => "  {line}\n").join("")
}

test fixed {
  -0.0004, 3 => "0.000"
  -0.0006, 3 => "-0.001"
  12.5, 2    => "12.50"
}
