// The CSV files that the clerk takes away.
import csv
import ../rules/comparison { Comparison }
import ../rules/days
import ../rules/departures { Departure, Explanation }
import ../rules/funding { Line }
import ../rules/returns { Statement }
import ../rules/settlements { Settlements }
import ../rules/wording
import ../rules/year { Year }

type Days = Decimal(2)

// A pupil whose case is open has no corrected count.
pub fn day_counts(lines: [Line], year: Year) -> Text {
  var out = csv.Writer.for_people(',')
  out.write_row(["school", "id", "name", "status", "days claimed", "days corrected"])
  for line in lines.sorted_by(it => (Int(it.side), it.name[..])) {
    corrected = line.corrected.map(count => "{Days.units(count)}") else ""
    out.write_row([
      year.names.at(line.side),
      line.ids,
      line.name,
      line.status.label,
      "{Days.units(line.claimed)}",
      corrected,
    ])
  }

  out.take_text()
}

pub fn return_lines(statement: Statement) -> Text {
  var out = csv.Writer.for_people(',')
  out.write_row(["school", "id", "name", "status", "days", "adjustment", "total"])
  for line in statement.lines.sorted_by(it => (Int(it.payee.side), it.payee.name[..])) {
    out.write_row([
      statement.schools.at(line.payee.side),
      line.payee.ids,
      line.payee.name,
      line.status.label,
      "{Days.units(line.days)}",
      "{Days.units(line.adjustment)}",
      "{Days.units(line.total())}",
    ])
  }

  out.take_text()
}

// What each office should change its roll to.
pub fn settled_dates(compared: Comparison, decided: Settlements) -> Text {
  var out = csv.Writer.for_people(',')
  out.write_row(["school", "id", "name", "from", "to", "share", "note"])
  for case in compared.cases {
    :settled(settlement) = settlements.standing(case, compared.year, decided) else continue
    for side in case.pupil.schools() {
      child = case.pupil.records.at(side) else continue
      (school, ids) = (compared.year.names.at(side), child.ids.join(", "))
      own = settlement.plan.stays.filter(stay => stay.side == side)
      if own.is_empty() {
        out.write_row([school, ids, child.name, "", "", "0%", settlement.note])
      }

      for stay in own {
        (from, to) = (days.date(stay.span.from), days.date(stay.span.to))
        out.write_row([school, ids, child.name, "{from}", "{to}", "{stay.share}%", settlement.note])
      }
    }
  }

  out.take_text()
}

pub fn arrivals(
  unconfirmed: [Departure],
  explained: [(Departure, Explanation)],
  year: Year,
) -> Text {
  var out = csv.Writer.for_people(',')
  out.write_row([
    "name", "born", "id", "last seen", "concern", "status", "explanation", "recorded by",
    "recorded on",
  ])
  for departure in unconfirmed {
    out.write_row(cells_for(departure, year) + ["Unconfirmed", "", "", ""])
  }

  for (departure, it) in explained {
    out.write_row(
      cells_for(departure, year) + [it.outcome.label, it.details, it.by, "{days.date(it.written)}"]
    )
  }

  out.take_text()
}

fn cells_for(departure: Departure, year: Year) -> List<Text> {
  pupil = departure.pupil
  last_seen = departure.last_seen.map(seen => "{days.date(seen.day)}") else ""
  [
    pupil.name,
    "{days.date(pupil.born)}",
    pupil.ids().join(", "),
    last_seen,
    wording.concern(departure, year),
  ]
}
