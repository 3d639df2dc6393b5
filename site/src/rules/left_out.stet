// What a child is proposed once a newer roll has left them out.
//
// Such a child stays on the school's roll with no enrollments, which is what `Child.is_left_out`
// tests. That's enough to go on following them, so Files and the unconfirmed list go by it.
//
// A case and a proposal need dates too, so they go by `Pupil.has_last_stays`: the rows that the
// child last had, cut to the school's calendar. A child who's left out has none if those rows were
// all outside it, or if an earlier version didn't save them, and is then judged by marks alone.
import ./days { Day, Span }
import ./pupil { Pupil }
import ./sides { Both, Side }

// Last stays count only from the first day attended to the last. That's applied after the schools'
// shares have been divided, since dividing fewer dates could give a school more of each.
pub fn kept_to_attendance(
  take divided: Both<List<Int>>,
  undivided: Both<List<Int>>,
  pupil: Pupil,
  whole: Span,
) -> Both<List<Int>> {
  if pupil.last_stays.is_empty() { return divided }
  sides.both(side => List.filled_by(whole.size(), at => {
    day = whole.from + at
    if is_outside_attendance(pupil, side, day) { return 0 }

    // If the other school has just lost this date, there's nobody to divide it with. But a school
    // that has left the child out too keeps only its part, or it would gain by having done so.
    is_uncontested =
      is_outside_attendance(pupil, side.other(), day) and not pupil.has_last_stays(side)
    if is_uncontested { undivided.at(side)[at] } else { divided.at(side)[at] }
  }))
}

// The school goes by last stays, and the date is before the child first came or after they last
// did.
fn is_outside_attendance(pupil: Pupil, side: Side, day: Day) -> Bool {
  present = pupil.present.at(side)
  pupil.has_last_stays(side)
    and not (present.first() is some(first)
      and present.last() is some(last)
      and first <= day <= last)
}
