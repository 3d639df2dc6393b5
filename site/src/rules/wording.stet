// Puts cases, departures and refusals into the sentences that a clerk would write about them.
import ./calendar { Calendar }
import ./cases { Case }
import ./closures { CannotClose }
import ./days { Day }
import ./departures { Departure }
import ./pupil { Pupil }
import ./records { CannotLoad, Obstacle, Records }
import ./returns { Period, Refusal }
import ./sharing { Sharing, Stretch }
import ./sides { Side }
import ./stays { Stay }
import ./year { Year }

// What's wrong with the rolls, or why nothing is.
pub fn problem(case: Case, year: Year) -> Text {
  recorded = case.pupil.recorded
  match case.finding {
    :double_claim | :overshared => excess(recorded, year)
    :gap => "On neither roll for {school_days(stays.gap_days(recorded, year.calendars))}."
    :no_show => "On a roll, but never marked present at that school."
    :wrong_dates => "The dates on the roll aren't those that were attended."
    :left_out => left_out(case.pupil, year)
    :possible_match => "The other school has a child who may be the same one."
    :clean_transfer =>
      "The rolls and the marks agree, and no school day falls between the two schools."
    :shared => "The two schools' shares never come to more than one enrollment."
    :ordinary => "Only one school has a record of this pupil."
  }
}

// The timeline doesn't draw the last rows, and the clerk may need to type them in.
fn left_out(pupil: Pupil, year: Year) -> Text {
  rows = pupil.last_stays.map(it => "{year.names.at(it.side)}, {it.span.label()}, at {it.share}%")
  "A newer roll leaves this child out. Their last rows were: {rows.join("; ")}."
}

fn excess(recorded: [Stay], year: Year) -> Text {
  most = recorded.map(stay => stays.total_on(recorded, stay.span.from)).max() else 0
  doubled = cases.double_days(recorded, year)
  when = if doubled.is_empty() { "a day off" } else { school_days(doubled) }
  "The rolls add up to {most}% on {when}."
}

// As in "3 school days, Sep 28 – Sep 30".
fn school_days(dates: [Day]) -> Text {
  span = days.Span { from: dates[0], to: dates[dates.size - 1] }
  "{dates.size.with_noun("school day", "school days")}, {span.label()}"
}

// What the marks show.
pub fn evidence(case: Case, year: Year) -> Text {
  pupil = case.pupil
  if cases.handovers(case.proposal) is [move] and not cases.is_shared(case.proposal) {
    (old_school, new_school) = (move.leaving.side, move.joining.side)
    (last, first) = (pupil.present.at(old_school).last(), pupil.present.at(new_school).first())
    if last is some(left) and first is some(came) {
      return "Last attended {year.names.at(old_school)} on {days.with_weekday(left)}, and first attended "
        + "{year.names.at(new_school)} on {days.with_weekday(came)}."
    }
  }

  pupil.schools().map(side => attendance(pupil, side, year)).join(" ")
}

fn attendance(pupil: Pupil, side: Side, year: Year) -> Text {
  present = pupil.present.at(side)
  if present.is_empty() and pupil.has_lost_id.at(side) {
    return "{year.names.at(side)} has given their id to another child, who may have their marks."
  }

  if present.is_empty() { return "Never attended {year.names.at(side)}." }
  "Attended {year.names.at(side)} on {school_days(present)}."
}

// What some stays amount to, in a line.
pub fn outcome(list: [Stay], year: Year) -> Text {
  whole = stays.extent(list) else return "Counted at neither school"

  // A split day on which the pupil moved is told as a handover, and not as sharing.
  handovers = cases.handovers(list)
  if Sharing.of(list, year) is some(found)
      and not sharing.dates(list).all(day => handovers.any(it => it.joining.span.from == day)) {
    return shared(found, list.size, year)
  }

  moves = handovers.map(move => {
    "to {year.names.at(move.joining.side)} on {days.with_weekday(move.joining.span.from)}"
  })

  if not moves.is_empty() { return "Handover {moves.join(", then ")}" }

  schools = Side.all.filter(side => list.any(stay => stay.side == side))
  when = if list.size == 1 { whole.label() } else { "in {list.size} periods" }
  "Counted at {schools.map(side => year.names.at(side)).join(" and ")}, {when}"
}

fn shared(found: Sharing, period_count: Int, year: Year) -> Text {
  shares = Side.all.map(side => "{found.opening.shares.at(side)}% {year.names.at(side)}")
  var line = "Shared {shares.join(", ")} {dates_of(found.opening)}"
  if found.goes_on {
    line += ", and shared again later"
    if found.last_shared is some(day) { line += ", for the last time on {days.with_weekday(day)}" }
  }

  if found.full_time is some((side, stretch)) {
    line += ", then {year.names.at(side)} full time {dates_of(stretch)}"
  }

  if found.has_more { line += ". There are more periods, {period_count} in all" }
  line
}

fn dates_of(stretch: Stretch) -> Text {
  from = days.with_weekday(stretch.from)
  to = stretch.to else return "from {from}"
  if to == stretch.from { "on {from}" } else { "from {from} to {days.with_weekday(to)}" }
}

// Why a child is on the list of unconfirmed arrivals.
pub fn concern(departure: Departure, year: Year) -> Text {
  match departure.concern {
    :never_arrived(side, expected) => "Expected at {year.names.at(side)} from {days.short(expected)}, and never marked present there."
    :withdrawn(side, on) => "Left {year.names.at(side)}'s roll on {days.short(on)}, and hasn't appeared at {year.names.at(side.other())}."
    :stopped_attending(side) => "Still on {year.names.at(side)}'s roll, but no longer attending."
    :left_out(side) => "Missing from {year.names.at(side)}'s newest roll, with no leaving date."
    :not_shown => "The files now loaded don't show this departure."
  }
}

pub fn last_seen(departure: Departure, year: Year) -> Text {
  seen = departure.last_seen else return "Not seen at either school"
  "Last seen at {year.names.at(seen.side)} on {days.with_weekday(seen.day)}"
}

pub fn obstacle(found: Obstacle, files: Records) -> Text {
  match found {
    :files_missing => "Each school needs its roll, its calendar and its attendance marks."
    :different_years => "The two calendars have no dates in common. One may be from another year."
    :marks_off_roll(side) =>
      "None of {files.folders.at(side).name}'s marks is under an id on its roll."
    :marks_out_of_term(side) =>
      "None of {files.folders.at(side).name}'s marks falls on one of its school days."
    :only_absences(side) =>
      "{files.folders.at(side).name}'s marks have nobody present on any of its school days."
  }
}

// As in "70 school days, Sep 7 – Dec 18".
pub fn calendar_summary(calendar: Calendar) -> Text {
  count = calendar.school_days(calendar.span()).size
  "{count.with_noun("school day", "school days")}, {calendar.span().label()}"
}

const new_year_advice =
  "For a new school year, download the returns and the unconfirmed list, and choose “Start afresh”."

// `covered` is the last date that the filed returns cover, if there are any.
pub fn cannot_load(found: CannotLoad, covered: Day?) -> Text {
  match found {
    :over_a_year(marked) => {
      dates = "{days.with_year(marked.from)} to {days.with_year(marked.to)}"
      advice = if covered is none {
        "For another school year, choose “Remove marks” first."
      } else {
        new_year_advice
      }

      "This school's marks would run from {dates}, which is more than a year. {advice}"
    }
    :omits_days(count) => "It leaves out {count} school days, so the next return could take back what's been claimed for them. For a new term, load a calendar that has the earlier terms too. {new_year_advice}"
  }
}

pub fn cannot_close(found: CannotClose, school: Str, day: Day) -> Text {
  why = match found {
    :no_calendar => "It has no calendar yet."
    :closed_already => "It's closed that day already."
    :out_of_term => "That date isn't in any of its terms."
    :holiday(name) => "Its calendar has that day off already ({name})."
    :day_off => "It doesn't teach on {days.format(day, "%A")}s in that term."
  }

  "{school} can't be closed on {days.with_year(day)}. {why}"
}

pub fn period(covered: Period) -> Text {
  through = days.with_year(covered.through)
  previous = covered.after else return "From the start through {through}"
  if previous == covered.through { return "Adjustments alone, through {through}" }
  "From {days.with_year(previous + 1)} through {through}"
}

// Why a return can't be filed.
pub fn refusal(found: Refusal, files: Records) -> Text {
  match found {
    :blank_name => "A return needs your name."
    :before_previous(date) =>
      "The count date can't be before the previous return's, which is {days.with_year(date)}."
    :not_compared(cause) =>
      "A return can't be filed while the schools can't be compared. {obstacle(cause, files)}"
    :earlier_unreadable =>
      "The earlier returns can't be read, so another one could pay their days twice."
    :not_saved => "The return wasn't filed, since this browser couldn't save it."
    :unmarked(school_days) => {
      behind = school_days.map(((school, day)) => {
        "{school}'s marks stop before its school day on {days.with_year(day)}."
      })

      "{behind.join(" ")} Load newer marks, or choose an earlier date."
    }
  }
}
