// What a figure's tooltips say, written out for those who have no pointer.
import ./lanes { bar_label, holiday_label }
import ../rules/days { Day, Span }
import ../rules/pupil { Pupil }
import ../rules/stays { Stay }
import ../rules/year { Year }

pub view InWords(children: view()) {
  <details class="in-words"><summary>"The same in words"</summary>children()</details>
}

pub view Section(title: Str, lines: [Text], ...div) {
  if not lines.is_empty() {
    <div ...>
      <strong>{title}</strong>
      <ul>
        for at, line in lines key at { <li>{line}</li> }
      </ul>
    </div>
  }
}

pub view PupilInWords(pupil: Pupil, heading: Str, counted: [Stay], year: Year) {
  <InWords>
    for side in pupil.schools() {
      present = pupil.present.at(side)
      absent = pupil.absent.at(side).filter(day => not present.has(day))
      lines = [
        line("On the roll", pupil.recorded_at(side).map(bar_label)),
        line("Present", spells(present, year.marked_days.at(side))),
        line("Absent", spells(absent, year.marked_days.at(side))),
        line("Holidays", year.calendars.at(side).holidays.map(holiday_label)),
      ]
      <Section title={year.names.at(side)} lines={lines[..]} class="side-{side.name}"/>
    }
    <Section title="Rolls together" lines={faults(pupil.recorded, year)}/>
    <Section title={heading} lines={faults(counted, year)}/>
  </InWords>
}

fn line(label: Str, items: [Text]) -> Text {
  "{label}: {if items.is_empty() { "none" } else { items.join("; ") }}"
}

// Runs of marked days, which only a day with another mark, or with none, breaks.
fn spells(dates: [Day], marked_days: [Day]) -> List<Text> {
  positions = dates.map<Int>(day => marked_days.find(day) else panic("marks are on marked days"))
  days.runs(positions)
    .map(run => Span { from: marked_days[run.from], to: marked_days[run.to] }.label())
}

fn faults(list: [Stay], year: Year) -> List<Text> {
  days.runs(stays.excess_days(list)).map(run => "Over 100%: {run.label()}")
    + days.runs(stays.gap_days(list, year.calendars)).map(run => "At neither school: {run.label()}")
}
