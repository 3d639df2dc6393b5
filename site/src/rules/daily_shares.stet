// Turns each school's share on each date of the year back into stays.
import ./days { Day, Span }
import ./sides { Both, Side }
import ./stays { Share, Stay, full, share_at }
import ./year { Year }

pub fn gathered(shares: Both<List<Int>>, year: Year) -> List<Stay> {
  proved require are_daily(shares, year.span())

  claim every side: Side {
    every day: Day {
      follows(result, shares.at(side), year.span().from, day, side, year)
    }
  }

  dates = year.span().days()
  first = as_stays(shares.first, dates, :first, year)
  second = as_stays(shares.second, dates, :second, year)
  found = (first[..] + second[..]).sorted_by(stay => stay.span.from)
  prove every day: Day {
    share_at(found, :first, day) == share_at(first, :first, day)
      and share_at(found, :second, day) == share_at(second, :second, day)
  } by {
    prove share_at(second, :first, day) == 0 and share_at(first, :second, day) == 0
  }

  found
}

// Each school has a share for each date.
pub spec fn are_daily(shares: Both<List<Int>>, whole: Span) -> Bool {
  every side: Side {
    shares.at(side).size == whole.size() and every share in shares.at(side) { 0 <= share <= full }
  }
}

// Gathers equal shares into stays, each of which begins and ends on a school day.
fn as_stays(shares: [Int], dates: [Day], side: Side, year: Year) -> List<Stay> {
  proved require shares.size == dates.size > 0 and every at, day in dates { day == dates[0] + at }
  proved require every share in shares { 0 <= share <= full }

  claim every stay in result { stay.side == side }
  claim every day: Day { follows(result, shares, dates[0], day, side, year) }

  var found = List<Stay>(), is_unbroken = false
  for at, day in dates {
    invariant every stay in found { stay.side == side }
    invariant every it: Day { follows(found, shares[..at], dates[0], it, side, year) }
    invariant if is_unbroken {
      found.last() is some(last)
        and dates[0] <= last.span.to < dates[0] + at
        and (every it in last.span.to - dates[0]..at { shares[it] == last.share })
        and every stay in found { stay.span.to <= last.span.to }
    }

    invariant every stay in found { stay.span.to < dates[0] + at }

    if at > 0 and shares[at] != shares[at - 1] { is_unbroken = false }
    share = Share.of(shares[at]) else continue
    if not year.is_open(side, day) { continue }

    if is_unbroken {
      found[found.size - 1].span.to = day
    } else {
      found.push(Stay { side, span: Span { from: day, to: day }, share })
    }

    is_unbroken = true
  }

  found
}

// The stays give the date its share. On a day off, they may give it nothing.
spec fn follows(list: [Stay], shares: [Int], start: Day, day: Day, side: Side, year: Year) -> Bool {
  share = if start <= day < start + shares.size { shares[day - start] } else { 0 }
  share_at(list, side, day) == share
    or share_at(list, side, day) == 0 and not year.is_open(side, day)
}
