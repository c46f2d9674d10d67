// Every case of a design, intact and damaged, and the verdict on them all.
import ./balance { Load }
import ./damage { Case, Row }
import ./design { Design }
import ./stability { Fault, Outcome }

pub data Survey { intact: Outcome, damage: List<Row> }

pub fn Survey.of(design: Design, load: Load) -> Survey {
  Survey {
    intact: stability.assess(design.hull, load, design.openings),
    damage: damage.assess(design.hull, design.compartments, load, design.openings),
  }
}

// A case that fails, which is the intact one if nothing is flooded.
pub data Failure { flooded: Case?, fault: Fault }

pub fn Survey.first_failure(self, design: Design) -> Failure? {
  claim (result is none)
    == (@intact.fault(design.intact_criteria) is none
      and every row in @damage { row.outcome.fault(design.damage_criteria) is none })

  if @intact.fault(design.intact_criteria) is some(fault) {
    return Failure { flooded: none, fault }
  }

  for row in @damage {
    if row.outcome.fault(design.damage_criteria) is some(fault) {
      return Failure { flooded: row.case, fault }
    }
  }

  none
}
