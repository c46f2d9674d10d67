// The damage table: each compartment and each adjoining pair, flooded in turn.
import parallel
import ./balance { Load }
import ./body { Body }
import ./compartment { Compartment }
import ./curve { Opening }
import ./stability { Outcome }

// What's flooded, by position in the design's list of compartments.
pub type Case = one(Size) | pair(Size, Size)

pub spec fn is_called_for(case: Case, hull: Body, compartments: [Compartment]) -> Bool {
  match case {
    :one(i) => i < compartments.size
    :pair(i, j) => i < j < compartments.size
      and compartment.adjoin(hull, compartments[i], compartments[j], compartments)
  }
}

// Each compartment alone, followed by its pairs with those that are listed after it.
pub fn cases(hull: Body, compartments: [Compartment]) -> List<Case> {
  claim every case: Case {
    result.count(each => each == case)
      == if is_called_for(case, hull, compartments) { 1 } else { 0 }
  }

  claim (result.size == 0) == (compartments.size == 0)

  var found = List<Case>()
  for i in 0..compartments.size {
    invariant every case: Case {
      found.count(each => each == case)
        == if is_called_for(case, hull, compartments) and place(case).0 < i { 1 } else { 0 }
    }

    found.push(:one(i))
    for j in i + 1..compartments.size {
      invariant every case: Case {
        found.count(each => each == case)
          == if is_called_for(case, hull, compartments) and place(case) < (i, j) { 1 } else { 0 }
      }

      if compartment.adjoin(hull, compartments[i], compartments[j], compartments) {
        found.push(:pair(i, j))
      }
    }
  }

  found
}

// The table is in order of this key.
spec fn place(case: Case) -> (Int, Int) {
  match case {
    :one(i) => (i, i)
    :pair(i, j) => (i, j)
  }
}

pub fn Case.flooded(self, compartments: [Compartment]) -> List<Compartment> {
  match self {
    :one(i) => [compartments[i]]
    :pair(i, j) => [compartments[i], compartments[j]]
  }
}

pub data Row { case: Case, outcome: Outcome }

pub fn assess(
  hull: Body,
  compartments: [Compartment],
  load: Load,
  openings: [Opening],
) -> List<Row> {
  // Each compartment and each adjoining pair has exactly one row, and there are no others.
  claim if succeeds {
    every case: Case {
      result.count(row => row.case == case)
        == if is_called_for(case, hull, compartments) { 1 } else { 0 }
    }
  }

  claim if succeeds {
    every row in result {
      stability.is_sound(
        row.outcome,
        compartment.flood(hull, row.case.flooded(compartments)),
        load,
        openings,
      )
    }
  }

  claim if succeeds { (result.size == 0) == (compartments.size == 0) }

  parallel.map(cases(hull, compartments), case => {
    damaged = compartment.flood(hull, case.flooded(compartments))
    Row { case, outcome: stability.assess(damaged, load, openings) }
  })
}
