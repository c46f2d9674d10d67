// The short form of the report: a comma-separated row for each case, for a spreadsheet.
part of report

const sheet_heading: List<Text> = [
  "Design", "Case", "Aft m", "Fwd m", "Trim deg", "Heel deg", "GM m", "Range deg", "GZ m",
  "Area m rad", "Result",
]

pub fn csv(design: Design, survey: Survey) -> Text {
  sheet_rows(design, survey)
    .map(cells => cells.map(cell => csv_cell(cell)).join(",") + "\n")
    .join("")
}

fn sheet_rows(design: Design, survey: Survey) -> List<List<Text>> {
  // After the heading, each case has a row of its own.
  claim result.size == 1 + survey.rows.size
  claim every i, row in survey.rows { is_row_of(design, row, result[1 + i]) }

  // Every cell of the damage table is in that case's row too.
  claim every i, line in damage_rows(design, survey.damaged()) { agrees(result[2 + i], line) }

  [sheet_heading] + survey.rows.map(row => sheet_row(design, row))
}

// A lost case has no figures, and only a case that meets its criteria is "ok".
spec fn is_row_of(design: Design, row: Row, cells: [Text]) -> Bool {
  cells.size == 11
    and cells[0] == design.name
    and cells[1] == row.case.name(design.compartments)
    and (if row.case is :intact { cells[1] == "Intact" })
    and (cells[10] == "ok") == (row.outcome.fault(design.criteria_for(row.case)) is none)
    and if row.outcome is :lost(loss) {
      (every i in 2..10 { cells[i] == "" }) and cells[10] == lost(loss)
    }
}

spec fn agrees(cells: [Text], line: [Text]) -> Bool {
  cells.size == 11
    and line.size == 8
    and cells[1] == line[0]
    and cells[10] == line[7]
    and every i, column in [2, 3, 5, 7, 8, 9] {
      cells[column] == line[1 + i] or (cells[column] == "" and line[1 + i] == "-")
    }
}

fn sheet_row(design: Design, row: Row) -> List<Text> {
  name = row.case.name(design.compartments)
  Figures { aft, fore, trim, heel, gm, range, lever, area } =
    Figures.of(design, row.outcome, if_lost: "")
  [design.name, name, aft, fore, trim, heel, gm, range, lever, area, case_result(design, row)]
}

// No name holds a line break. The csv library won't do, since it also quotes a cell that begins
// with a byte-order mark.
fn csv_cell(cell: Str) -> Text {
  if cell.has(',') or cell.has('"') { "\"{cell.replace("\"", "\"\"")}\"" } else { cell }
}

test csv_cell {
  ""                => ""
  " Hold 1; 'aft' " => " Hold 1; 'aft' "
  "\u{feff}Hold"    => "\u{feff}Hold"
  "=A1"             => "=A1"
  "Store, aft"      => `"Store, aft"`
  `6" pipe`         => `"6"" pipe"`
  `""`              => `""""""`
}
