// The filed returns, as they're saved. A year of them names the same pupils over and over, which
// wouldn't fit in a browser's storage, so each line has just a position in one list of payees.
import json { Json }
import ./funding { Status }
import ./returns { Line, Payee, Period, Return, Statement }
import ./sides { Both }

// The payee's position, and then the line's status, days and adjustment.
type ShortLine = (Size, Status, Int, Int)

data ShortReturn {
  period: Period,
  schools: Both<Text>,
  lines: List<ShortLine>,
  by: Text,
  filed: Moment,
}

// A payee is never changed or removed. One whose name or id is corrected is added again.
pub type Cabinet { payees: List<Payee>, filed: List<ShortReturn> }
  claim every it in @filed {
    every line in it.lines { line.0 < @payees.size }
  }

pub Cabinet is Json

pub fn Cabinet.new() -> Cabinet { Cabinet { payees: [], filed: [] } }

// In the order in which they were filed.
pub fn Cabinet.returns(self) -> List<Return> { @filed.map(it => it.in_full(@payees)) }

fn ShortReturn.in_full(self, payees: [Payee]) -> Return {
  lines = @lines.map(((at, status, days, adjustment)) => {
    Line { payee: payees[at], status, days, adjustment }
  })

  Return {
    statement: Statement { period: @period, schools: @schools, lines },
    by: @by,
    filed: @filed,
  }
}

pub fn Cabinet.add(edit self, newest: Return) {
  claim @returns() == old @returns() + [newest]

  lines = shortened(newest.statement.lines, edit @payees)
  @filed.push(ShortReturn {
    period: newest.statement.period,
    schools: newest.statement.schools,
    lines,
    by: newest.by,
    filed: newest.filed,
  })
}

fn shortened(lines: [Line], edit payees: List<Payee>) -> List<ShortLine> {
  claim begins_with(payees, old payees) and stand_for(result, lines, payees)

  var positions = Map<Payee, Size>(), short = List<ShortLine>()
  for at, payee in payees {
    invariant every it, found in positions { found < payees.size and payees[found] == it }

    positions[payee] = at
  }

  for line in lines {
    at = positions.get(line.payee) else payees.size
    if at == payees.size { payees.push(line.payee) }
    short.push((at, line.status, line.days, line.adjustment))
  }

  short
}

spec fn begins_with(payees: [Payee], earlier: [Payee]) -> Bool {
  earlier.size <= payees.size and every at, it in earlier { payees[at] == it }
}

spec fn stand_for(short: [ShortLine], lines: [Line], payees: [Payee]) -> Bool {
  short.size == lines.size and every at, it in short {
    it.0 < payees.size
      and lines[at] == Line { payee: payees[it.0], status: it.1, days: it.2, adjustment: it.3 }
  }
}

// Does nothing unless this is still the latest return, which another tab may have changed.
pub fn Cabinet.withdraw(edit self, chosen: Return) -> Bool {
  claim result == (old @returns().last() == chosen)
  claim if result { @returns() + [chosen] == old @returns() } else { identical(self, old self) }

  if @filed.last()?.in_full(@payees) != chosen { return false }
  _ = @filed.pop()
  true
}
