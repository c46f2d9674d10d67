// Every case of a design, intact and damaged, and the verdict on them all.
import ./balance { Load }
import ./compartment
import ./damage { Case, Row }
import ./design { Design }
import ./stability { Fault, Outcome }

pub data Survey { intact: Outcome, damage: List<Row> }

pub fn Survey.of(design: Design, load: Load) -> Survey {
  claim if succeeds {
    stability.is_sound(result.intact, design.hull, load, design.openings)
  }

  claim if succeeds {
    every row in result.damage {
      flooded = row.case.flooded(design.compartments)
      damaged = compartment.flood(design.hull, flooded)
      damage.drained(load, flooded) returns left
        and stability.is_sound(row.outcome, damaged, left, design.openings)
    }
  }

  // Each compartment and each adjoining pair has exactly one row, and there are no others.
  claim if succeeds {
    every case: Case {
      result.damage.count(row => row.case == case)
        == if damage.is_called_for(case, design.hull, design.compartments) { 1 } else { 0 }
    }
  }

  claim if succeeds { (result.damage.size == 0) == (design.compartments.size == 0) }

  Survey {
    intact: stability.assess(design.hull, load, design.openings),
    damage: damage.assess(design.hull, design.compartments, load, design.openings),
  }
}

// A case that fails, which is the intact one if nothing is flooded.
pub data Failure { flooded: Case?, fault: Fault }

pub fn Survey.first_failure(self, design: Design) -> Failure? {
  claim (result is none)
    == (@intact.fault(design.intact_criteria) is none
      and every row in @damage { row.outcome.fault(design.damage_criteria) is none })

  if @intact.fault(design.intact_criteria) is some(fault) {
    return Failure { flooded: none, fault }
  }

  for row in @damage {
    if row.outcome.fault(design.damage_criteria) is some(fault) {
      return Failure { flooded: row.case, fault }
    }
  }

  none
}
