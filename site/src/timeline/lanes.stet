// The pieces that a timeline is drawn from.
import ./scale { Scale }
import ../rules/calendar { Calendar, Holiday }
import ../rules/days { Day, Span }
import ../rules/stays { Stay, full }
import ../rules/year { Year }

pub view Lane(label: Str, children: view(), ...div) {
  <div class="lane">
    <span class="lane-label">{label}</span>
    <div class="track" ...>children()</div>
  </div>
}

// Covers the part of a span that's in the window.
pub view Piece(span: Span, scale: Scale, children: view(), ...div) {
  if span.within(scale.window) is some(shown) {
    <div
      class="piece"
      class.cut-start={shown.from > span.from}
      class.cut-end={shown.to < span.to}
      style.left="{scale.left(shown.from)}%"
      style.width="{scale.width(shown)}%"
      ...
    >
      children()
    </div>
  }
}

pub view Axis(scale: Scale) {
  <Lane label="" class="axis" aria-hidden="true">
    for month in scale.months() key month.from {
      <Piece span={month} scale={scale} class="month">
        {days.format(
          month.from,
          if scale.width(month) > 25.0 {
            "%B"
          } else if scale.width(month) > 4.0 {
            "%b"
          } else {
            ""
          },
        )}
      </Piece>
    }
    for day in scale.ticks() {
      <Piece span={one_day(day)} scale={scale} class="tick" class.monday={days.weekday(day) == 1}>
        "{days.date(day).day}"
      </Piece>
    }
  </Lane>
}

pub fn one_day(day: Day) -> Span { Span { from: day, to: day } }

// Shades the dates on which a school is shut.
pub view DaysOff(calendar: Calendar, scale: Scale) {
  for run in days.runs(scale.window.days().filter(day => not calendar.is_open(day))) key run.from {
    <Piece span={run} scale={scale} class="day-off"></Piece>
  }
}

pub fn holiday_label(holiday: Holiday) -> Text { "{holiday.name}, {holiday.span.label()}" }

pub view Holidays(calendar: Calendar, scale: Scale) {
  for at, holiday in calendar.holidays key at {
    shown = holiday.span.within(scale.window) else continue
    <Piece span={shown} scale={scale} class="holiday" data-tip={holiday_label(holiday)}>
      if scale.width(shown) > 0.55 * F64(holiday.name.size) and not runs_on(holiday, calendar) {
        {holiday.name}
      }
    </Piece>
  }
}

// Of one-day holidays in a row, such as snow days, only the first is named, or they'd overlap.
fn runs_on(holiday: Holiday, calendar: Calendar) -> Bool {
  holiday.span.size() == 1
    and calendar.holidays.any(it => it.span == one_day(holiday.span.from - 1))
}

pub fn bar_label(stay: Stay) -> Text {
  if stay.share == full { stay.span.label() } else { "{stay.share}% · {stay.span.label()}" }
}

pub view Bar(stay: Stay, scale: Scale) {
  <Piece
    span={stay.span}
    scale={scale}
    class="bar"
    class.part-time={stay.share < full}
    data-tip={bar_label(stay)}
  >
    <span class="words">
      if stay.share < full { "{stay.share}%" }
      <span class="dates">
        if stay.share < full { " · " }
        {stay.span.label()}
      </span>
    </span>
  </Piece>
}

// Marks the dates that the stays count twice, and the school days that they leave to nobody.
pub view Faults(list: [Stay], year: Year, scale: Scale) {
  live excess = days.runs(stays.excess_days(list))
  live gaps = days.runs(stays.gap_days(list, year.calendars))

  for run in @excess key run.from {
    <Piece span={run} scale={scale} class="excess" data-tip="Over 100%: {run.label()}"></Piece>
  }
  for run in @gaps key run.from {
    <Piece span={run} scale={scale} class="gap" data-tip="At neither school: {run.label()}"></Piece>
  }
}
