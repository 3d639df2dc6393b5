// What each school is given, period by period. Counts are in hundredths of a day.
import json { Json }
import unicode
import ./cases { Case }
import ./comparison { Comparison }
import ./days { Day }
import ./findings { Progress }
import ./funding { Status }
import ./records { Obstacle }
import ./roll { Child }
import ./settlements { Settlements }
import ./sides { Both, Side }
import ./stays { Stay, share_at }
import ./year { Year }

part proofs/returns

// The dates after the previous return's count date, if there is one, through this one's.
pub data Period { after: Day?, through: Day }
pub Period is Json

// One pupil at one school, as they were known then. The key is the child's on that school's roll,
// and not the pupil's, so that it lasts however they're paired or parted.
pub data Payee { side: Side, key: Text, ids: Text, name: Text }
pub Payee is Json

pub data Line { payee: Payee, status: Status, days: Int, adjustment: Int }

// What a return says, which the clerk sees before filing it.
pub data Statement { period: Period, schools: Both<Text>, lines: List<Line> }

pub data Return { statement: Statement, by: Text, filed: Moment }

pub type Refusal =
  | blank_name
  | before_previous(Day)
  | not_compared(Obstacle)
  | earlier_unreadable
  | not_saved
  | unmarked(school_days: List<(Text, Day)>)

pub fn Line.total(self) -> Int { @days + @adjustment }

pub fn Statement.total(self, side: Side) -> Int {
  @lines.sum(it => if it.payee.side == side { it.total() } else { 0 })
}

pub fn Statement.signed(self, typed_name: Str, now: Moment) -> Return fails Refusal {
  claim fails == unicode.trim(typed_name).is_empty()
  claim if succeeds { result.statement == self and result.filed == now }

  by = unicode.trim(typed_name)
  if by.is_empty() { fail Refusal.blank_name }
  Return { statement: self, by, filed: now }
}

// The return that would follow the earlier ones.
pub fn draw_up(
  through: Day,
  progress: Progress,
  decided: Settlements,
  earlier: [Return],
) -> Statement fails Refusal {
  spec previous = earlier.last()?.statement.period.through
  claim succeeds
    == (progress is :compared(found)
      and (if previous is some(date) { date <= through })
      and every side: Side { is_marked_through(through, side, found.year) })
  claim if succeeds and progress is :compared(found) {
    result.period == Period { after: previous, through }
      and result.schools == found.year.names
      and result.lines
        == lines_at(:first, result.period, found, decided, earlier)
          + lines_at(:second, result.period, found, decided, earlier)
  }

  compared = match progress {
    :compared(found) => found
    :blocked(obstacle) => fail Refusal.not_compared(obstacle)
  }

  after = earlier.last()?.statement.period.through
  if after is some(date) and through < date { fail Refusal.before_previous(date) }

  year = compared.year
  unmarked =
    Side.all.filter_map(side => (year.names.at(side), try first_unmarked(through, side, year)))
  if not unmarked.is_empty() { fail Refusal.unmarked(unmarked) }

  period = Period { after, through }
  lines = lines_at(:first, period, compared, decided, earlier)
    + lines_at(:second, period, compared, decided, earlier)
  Statement { period, schools: year.names, lines }
}

// None of the school's days up to the date comes after its last marked day.
spec fn is_marked_through(through: Day, side: Side, year: Year) -> Bool {
  every day: Day {
    if year.is_open(side, day) and day <= through {
      any marked in year.marked_days.at(side) { day <= marked }
    }
  }
}

fn first_unmarked(through: Day, side: Side, year: Year) -> Day? {
  claim (result is none) == is_marked_through(through, side, year)

  calendar = year.calendars.at(side)
  calendar.school_days(calendar.span())
    .first_where(day => day <= through and year.marked_days.at(side).all(marked => marked < day))
}

// A line for each pupil that the school has a record of.
fn lines_at(
  side: Side,
  period: Period,
  compared: Comparison,
  decided: Settlements,
  earlier: [Return],
) -> List<Line> {
  spec theirs = cases_at(side, compared)
  claim result.size == theirs.size and every at, case in theirs {
    given = given_to(child_at(side, case).key, side, earlier, heirs_at(side, compared))
    is_line_for(result[at], case, side, period, compared.year, decided, given)
  }

  own = cases_at(side, compared)
  given = given_so_far(earlier, side, heirs_at(side, compared))
  own.map(case => {
    line(case, side, period, compared.year, decided, given.get(child_at(side, case).key) else 0)
  })
}

fn cases_at(side: Side, compared: Comparison) -> List<Case> {
  compared.cases.filter(case => case.pupil.records.at(side) is not none)
}

fn child_at(side: Side, case: Case) -> Child {
  case.pupil.records.at(side) else panic("the school has a record of them")
}

fn line(
  case: Case,
  side: Side,
  period: Period,
  year: Year,
  decided: Settlements,
  given: Int,
) -> Line {
  claim is_line_for(result, case, side, period, year, decided, given)

  child = child_at(side, case)
  payee = Payee { side, key: child.key, ids: child.ids.join(", "), name: case.pupil.name }
  standing = settlements.standing(case, year, decided)
  status = funding.status_of(standing)
  plan = standing.plan() else return Line { payee, status, days: 0, adjustment: 0 }

  before = period.after.map(date => count_through(date, plan.stays, side, year)) else 0
  days = count_through(period.through, plan.stays, side, year) - before
  Line { payee, status, days, adjustment: before - given }
}

spec fn is_line_for(
  found: Line,
  case: Case,
  side: Side,
  period: Period,
  year: Year,
  decided: Settlements,
  given: Int,
) -> Bool {
  found.payee.side == side
    and found.payee.key == case.pupil.records.at(side)?.key
    and if settlements.standing(case, year, decided).plan() is some(plan) {
      before = if period.after is some(date) {
        owed_through(date, plan.stays, side, year)
      } else {
        0
      }

      found.status != :open
        and found.days == owed_through(period.through, plan.stays, side, year) - before
        and found.adjustment == before - given
    } else {
      found.status == :open and found.days == 0 and found.adjustment == 0
    }
}

// A pupil's shares on the school's own school days, up to a date.
spec fn owed_through(last: Day, counted: [Stay], side: Side, year: Year) -> Int {
  calendar = year.calendars.at(side)
  calendar.school_days(calendar.span())
    .filter(day => day <= last)
    .sum(day => share_at(counted, side, day))
}

// The school's count for a pupil, leaving out the days after a date.
fn count_through(last: Day, counted: [Stay], side: Side, year: Year) -> Int {
  claim result == owed_through(last, counted, side, year)

  calendar = year.calendars.at(side)
  calendar.school_days(calendar.span())
    .sum(day => if day <= last { share_at(counted, side, day) } else { 0 })
}

fn heirs_at(side: Side, compared: Comparison) -> Map<Text, Text> {
  claim every case in cases_at(side, compared) {
    result.get(child_at(side, case).key) == child_at(side, case).key
  }

  heirs(cases_at(side, compared).map(case => child_at(side, case)))
}

// For each key that a child on a roll has had, the key that they have now. If a roll has made two
// children of one, both have had its key, but only one may be taken to have been paid. It's chosen
// by their oldest keys, so that it's the same one in every return.
fn heirs(children: [Child]) -> Map<Text, Text> {
  claim every child in children { result.get(child.key) == child.key }
  claim are_heirs(result, children) and has_earlier_keys(result, children)

  by_oldest_keys = children.sorted_by(child => (child.earlier_keys + [child.key]).join(" "))
  var found = Map<Text, Text>()
  for done, child in by_oldest_keys {
    invariant are_heirs(found, children) and has_earlier_keys(found, by_oldest_keys[..done])

    for at, key in child.earlier_keys {
      invariant are_heirs(found, children) and has_earlier_keys(found, by_oldest_keys[..done])
      invariant every it in child.earlier_keys[..at] { found.has(it) }

      found[key] = child.key
    }
  }

  for done, child in children {
    invariant every it in children[..done] { found.get(it.key) == it.key }

    found[child.key] = child.key
  }

  found
}

spec fn has_earlier_keys(heir_of: Map<Text, Text>, children: [Child]) -> Bool {
  every child in children {
    every key in child.earlier_keys { heir_of.has(key) }
  }
}

spec fn are_heirs(heir_of: Map<Text, Text>, children: [Child]) -> Bool {
  every key, heir in heir_of {
    any child in children { child.key == heir and child.has_had(key) }
  }
}

// What the returns have given each child at a school, by the key that they have now.
fn given_so_far(filed: [Return], side: Side, heir_of: Map<Text, Text>) -> Map<Text, Int> {
  claim every key: Text {
    (result.get(key) else 0) == given_to(key, side, filed, heir_of)
  }

  var given = Map<Text, Int>()
  for done, earlier in filed {
    for at, it in earlier.statement.lines {
      invariant every key: Text {
        (given.get(key) else 0)
          == given_to(key, side, filed[..done], heir_of)
            + given_in(earlier.statement.lines[..at], key, side, heir_of)
      }

      if it.payee.side == side and heir_of.get(it.payee.key) is some(key) {
        given.get_or_insert(key, 0) += it.total()
      }
    }
  }

  given
}

spec fn given_to(key: Str, side: Side, filed: [Return], heir_of: Map<Text, Text>) -> Int {
  filed.sum(it => given_in(it.statement.lines, key, side, heir_of))
}

spec fn given_in(lines: [Line], key: Str, side: Side, heir_of: Map<Text, Text>) -> Int {
  lines.sum(it => {
    if it.payee.side == side and heir_of.get(it.payee.key) == key {
      it.days + it.adjustment
    } else {
      0
    }
  })
}

pub fn held_back(compared: Comparison, decided: Settlements) -> Int {
  compared.cases.count(case => settlements.standing(case, compared.year, decided).is_open())
}
