// What's proved of all the returns together.
part of returns

// Once a return is filed, a pupil who isn't held back has been given just their count through its
// date, and one who is keeps what they had. That's so whatever the earlier returns said.
pub proof fn pays_each_day_once(
  through: Day,
  compared: Comparison,
  decided: Settlements,
  earlier: [Return],
  newest: Return,
  side: Side,
  at: Size,
) {
  require draw_up(through, :compared(compared), decided, earlier) returns statement
    and newest.statement == statement

  spec period = newest.statement.period

  require lines_at(:first, period, compared, decided, earlier) returns _
  require lines_at(:second, period, compared, decided, earlier) returns _
  require heirs_at(side, compared) returns _

  spec firsts = lines_at(:first, period, compared, decided, earlier)
  spec seconds = lines_at(:second, period, compared, decided, earlier)
  spec own = cases_at(side, compared)

  // `newer_roll.updated` claims this of the children on a roll.
  require roll.has_own_keys(own.map(case => child_at(side, case)))
  require at < own.size

  spec key = child_at(side, own[at]).key
  spec heir_of = heirs_at(side, compared)
  spec before = given_to(key, side, earlier, heir_of)
  claim before + given_in(newest.statement.lines, key, side, heir_of)
    == if settlements.standing(own[at], compared.year, decided).plan() is some(plan) {
      owed_through(through, plan.stays, side, compared.year)
    } else {
      before
    }

  spec children = own.map(case => child_at(side, case))
  prove every other, case in own { heir_of.get(child_at(side, case).key) == children[other].key }
  prove every other, child in children { (child.key == key) == (other == at) }
  prove given_in(newest.statement.lines, key, side, heir_of)
    == given_in(firsts, key, side, heir_of) + given_in(seconds, key, side, heir_of)

  // The other school's lines give them nothing here, and just one of this school's is theirs.
  if side == :first {
    only_one_counts(firsts, at, key, side, heir_of)
    only_one_counts(seconds, seconds.size, key, side, heir_of)
  } else {
    only_one_counts(firsts, firsts.size, key, side, heir_of)
    only_one_counts(seconds, at, key, side, heir_of)
  }
}

proof fn only_one_counts(lines: [Line], at: Int, key: Text, side: Side, heir_of: Map<Text, Text>) {
  require at >= 0
  require every other, it in lines {
    (it.payee.side == side and heir_of.get(it.payee.key) == key) == (other == at)
  }

  claim given_in(lines, key, side, heir_of)
    == if at < lines.size { lines[at].days + lines[at].adjustment } else { 0 }

  if lines.size > 0 {
    only_one_counts(lines[..lines.size - 1], at, key, side, heir_of)
  }
}
