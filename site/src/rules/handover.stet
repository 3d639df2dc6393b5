// What a proposal has to give a pupil who moves. It's only for claims, and is kept apart from the
// code that it judges.
import ./days { Day }
import ./pupil { Pupil }
import ./sides { Side }
import ./stays { Stay, share_at }
import ./year { Year }

// A full-time pupil's last day at one school is no later than their first at the other. Any spell
// that a roll gives them on the wrong side of the move has been marked, so it's known to be wrong.
pub spec fn is_move(pupil: Pupil, old_school: Side, year: Year) -> Bool {
  pupil.is_sound(year)
    and pupil.present.at(old_school).last() is some(last)
    and pupil.present.at(old_school.other()).first() is some(first)
    and last <= first
    and every stay in pupil.recorded {
      stay.share == 100
        and ((if stay.side == old_school { stay.span.from <= last } else { stay.span.to >= first })
          or any day in year.marked_days.at(stay.side) { stay.span.has(day) })
    }
}

pub spec fn has_begun_marking(side: Side, by: Day, year: Year) -> Bool {
  any day in year.marked_days.at(side) { day <= by }
}

pub spec fn is_handed_over(
  proposal: [Stay],
  day: Day,
  pupil: Pupil,
  old_school: Side,
  year: Year,
) -> Bool {
  new_school = old_school.other()
  last = pupil.present.at(old_school).last() else return false
  first = pupil.present.at(new_school).first() else return false
  (old_share, new_share) =
    (share_at(proposal, old_school, day), share_at(proposal, new_school, day))

  (if day > last { old_share == 0 })
    and (if day < first { new_share == 0 })
    and (if day < first and belongs_at(old_school, day, pupil, year) { old_share == 100 })
    and (if day > last and belongs_at(new_school, day, pupil, year) { new_share == 100 })
    and (if day == last and day == first { old_share == 50 and new_share == 50 })
}

// The child was present, or it's a school day that they missed in the middle of their one stay.
pub spec fn belongs_at(side: Side, day: Day, pupil: Pupil, year: Year) -> Bool {
  pupil.present.at(side).has(day)
    or year.is_open(side, day)
      and pupil.recorded_at(side).size <= 1
      and is_amid(day, pupil.present.at(side), pupil.present.at(side.other()))
}

// The day is between the first and the last at one school, and none at the other school is.
pub spec fn is_amid(day: Day, present: [Day], elsewhere: [Day]) -> Bool {
  present.first() is some(first)
    and present.last() is some(last)
    and first <= day <= last
    and every other in elsewhere { other <= first or other >= last }
}
