// Every case of a design, intact and damaged, and the verdict on them all.
import ./balance { Load }
import ./compartment
import ./damage { Case, Row }
import ./design { Design }
import ./stability { Fault }

pub type Survey { pub readonly rows: List<Row> }
  claim @rows.size > 0 and @rows[0].case is :intact

// The rows of the damage table.
pub fn Survey.damaged(self) -> [Row] { @rows[1..] }

pub fn Survey.of(design: Design, load: Load) -> Survey {
  claim if succeeds {
    stability.is_sound(result.rows[0].outcome, design.hull, load, design.openings)
  }

  claim if succeeds {
    every row in result.rows {
      flooded = row.case.flooded(design.compartments)
      damaged = compartment.flood(design.hull, flooded)
      damage.drained(load, flooded) returns left
        and stability.is_sound(row.outcome, damaged, left, design.openings)
    }
  }

  // The intact ship, each compartment and each adjoining pair have one row each, and there are no
  // others.
  claim if succeeds {
    every case: Case {
      result.rows.count(row => row.case == case)
        == if damage.is_called_for(case, design.hull, design.compartments) { 1 } else { 0 }
    }
  }

  claim if succeeds { (result.rows.size == 1) == (design.compartments.size == 0) }

  Survey { rows: damage.assess(design.hull, design.compartments, load, design.openings) }
}

pub data Failure { case: Case, fault: Fault }

pub fn Survey.first_failure(self, design: Design) -> Failure? {
  claim (result is none)
    == every row in @rows { row.outcome.fault(design.criteria_for(row.case)) is none }

  for row in @rows {
    if row.outcome.fault(design.criteria_for(row.case)) is some(fault) {
      return Failure { case: row.case, fault }
    }
  }

  none
}
