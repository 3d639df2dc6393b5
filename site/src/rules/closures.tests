import ./findings { Findings }
import ./records { Records }
import ./sides { Both, Side }
import ../files/reading
import ../helpers { fall_calendar, on, span }
import ../two_schools { calendar_file, mover, records_of, regular, roll_of }
import ./cases
import ./funding
import ./checks

test "only a school day that isn't closed can be closed" {
  autumn = fall_calendar(span("10-12", "10-16"))
  closed = [Closure { day: on("11-10"), reason: "" }]
  check(on(each("09-07", "11-11", "11-27")), closed, autumn)
  expect check(on("11-10"), closed, autumn) fails CannotClose.closed_already
  expect check(on("10-14"), closed, autumn) fails CannotClose.holiday("Fall break")
  expect check(on("11-14"), closed, autumn) fails CannotClose.day_off
  expect check(on("11-30"), closed, autumn) fails CannotClose.out_of_term
  expect check(on("12-31", year: 9999), closed, autumn) fails CannotClose.out_of_term
  expect Records.empty().folders.first.check_can_close(on("11-10")) fails CannotClose.no_calendar
}

test "a closed day is a holiday by its reason, unless the calendar has no school then anyway" {
  autumn = fall_calendar(span("10-12", "10-16"))
  closed = [
    Closure { day: on("11-10"), reason: "Snow" },
    Closure { day: on("10-14"), reason: "Flood" },
    Closure { day: on("09-18"), reason: "" },
    Closure { day: on("12-01"), reason: "Ice" },
  ]

  expect applied(closed, autumn).holidays.map(it => "{it.name}, {it.span.label()}")
    == ["Fall break, Oct 12 – Oct 16", "Closed, Sep 18", "Snow, Nov 10"]
}

test "a pupil who was present or late is counted once, whatever their ids and the roll" {
  var folder = Records.empty().folders.first
  expect folder.pupils_present(on("11-10")) == 0
  marks = [
    "a,2026-11-10,P", "b,2026-11-10,late", "c,2026-11-10,P", "d,2026-11-10,A", "x,2026-11-10,P",
  ]
  folder.load(reading.read("id,date,mark\n{marks.join("\n")}"))
  expect folder.pupils_present(on("11-10")) == 4

  // Ann has two ids, Cy's is changed, and x is nobody's.
  others = [regular("Ann", "a"), regular("Ann", "b"), regular("Di", "d")]
  for id in ["c", "z"] {
    folder.load(reading.read(roll_of(others + [regular("Cy", id)], :first)))
    expect folder.pupils_present(on("11-10")) == 3
  }

  expect folder.pupils_present(on(each("11-09", "11-11"))) == 0
}

// The ends of the term and of Ben's two stays, a day of each school's break, and a Saturday.
table Date     | day: Str {
  first_day    | "09-07"
  september    | "09-18"
  leaving      | "10-02"
  joining      | "10-05"
  first_break  | "10-14"
  second_break | "10-21"
  saturday     | "11-14"
  last_day     | "12-18"
}

type Step = close(Date) | open(Date) | newer_calendar(holiday: Date) | newer_roll_and_marks

fn with_holidays(file: Str, dates: [Date]) -> Text {
  file + dates.map(it => "\nholiday,2026-{it.day},").join("")
}

fn bens_roll_and_marks(side: Side) -> List<Text> { mover("Ben", "10-02").files(side)[1..] }

// The cases, each school's lines of funding, and the warnings about its files.
fn outcome(files: Records) -> (List<cases.Case>, List<funding.Line>, List<Text>) {
  :compared(found) = Findings.of(files, []).progress else panic("the files fit together")
  warnings = Side.all.flat_map(side => checks.warnings(files.folders.at(side)))
  (found.cases, funding.lines(found.cases, found.year, Map()), warnings)
}

test "closed days give the same as holidays that are written into each newer calendar" (
  steps: List<(Side, Step)>,
) {
  set_time_limit(120s)
  var from_office = sides.both(calendar_file), shut = Both<List<Date>> { first: [], second: [] }
  var files = records_of(side => [from_office.at(side)] + bens_roll_and_marks(side))
  for (side, step) in steps {
    match step {
      :close(date) => {
        edited = reading.read(with_holidays(from_office.at(side), shut.at(side)))
        is_school_day = edited is :calendar(it) and it.is_open(on(date.day))
        files.apply(side, :close_day(Closure { day: on(date.day), reason: "" }), []) catch _ {
          expect not is_school_day
          continue
        }

        expect is_school_day
        shut.at(side).push(date)
      }
      :open(date) => {
        files.apply(side, :open_day(on(date.day)), [])
        shut.at(side).retain(it => it != date)
      }
      :newer_calendar(holiday) => {
        from_office.at(side) = with_holidays(calendar_file(side), [holiday])
        files.apply(side, :load(reading.read(from_office.at(side)), none), [])
      }
      :newer_roll_and_marks => {
        files.apply(side, :remove_marks, [])
        for file in bens_roll_and_marks(side) {
          files.apply(side, :load(reading.read(file), none), [])
        }
      }
    }
  }

  by_hand = records_of(side => {
    [with_holidays(from_office.at(side), shut.at(side))] + bens_roll_and_marks(side)
  })

  expect outcome(files) == outcome(by_hand)
}
