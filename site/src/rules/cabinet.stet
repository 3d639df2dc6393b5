// The filed returns, as they're saved. A year of them names the same pupils over and over, which
// wouldn't fit in a browser's storage, so each line has just a position in one list of payees.
import json { Json }
import ./funding { Status }
import ./returns { Line, Payee, Period, Return, Statement }
import ./sides { Both }

// The payee's position, and then the line's status, days and adjustment.
type ShortLine = (Size, Status, Int, Int)

data ShortReturn {
  period: Period,
  schools: Both<Text>,
  lines: List<ShortLine>,
  by: Text,
  filed: Moment,
}

// A payee is never changed or removed. One whose name or id is corrected is added again.
pub type Cabinet { payees: List<Payee>, filed: List<ShortReturn> }
  claim every it in @filed {
    every line in it.lines { line.0 < @payees.size }
  }

pub Cabinet is Json

pub fn Cabinet.new() -> Cabinet { Cabinet { payees: [], filed: [] } }

// In the order in which they were filed.
pub fn Cabinet.returns(self) -> List<Return> { @filed.map(it => it.in_full(@payees)) }

fn ShortReturn.in_full(self, payees: [Payee]) -> Return {
  lines = @lines.map(((at, status, days, adjustment)) => {
    Line { payee: payees[at], status, days, adjustment }
  })

  Return {
    statement: Statement { period: @period, schools: @schools, lines },
    by: @by,
    filed: @filed,
  }
}

pub fn Cabinet.add(edit self, newest: Return) {
  claim @returns() == old @returns() + [newest]

  var positions = Map<Payee, Size>(), lines = List<ShortLine>()
  for at, payee in @payees { positions[payee] = at }
  for line in newest.statement.lines {
    at = positions.get(line.payee) else @payees.size
    if at == @payees.size { @payees.push(line.payee) }
    lines.push((at, line.status, line.days, line.adjustment))
  }

  @filed.push(ShortReturn {
    period: newest.statement.period,
    schools: newest.statement.schools,
    lines,
    by: newest.by,
    filed: newest.filed,
  })
}

// Does nothing unless this is still the latest return, which another tab may have changed.
pub fn Cabinet.withdraw(edit self, chosen: Return) -> Bool {
  claim result == (old @returns().last() == chosen)
  claim if result { @returns() + [chosen] == old @returns() } else { identical(self, old self) }

  if @filed.last()?.in_full(@payees) != chosen { return false }
  _ = @filed.pop()
  true
}
