import ../helpers { fall_calendar, on, span }

test "weekends, holidays and dates out of term aren't school days" {
  calendar = fall_calendar(span("10-12", "10-16"))
  expect calendar.school_days(span("10-09", "10-19")) == [on("10-09"), on("10-19")]
  expect calendar.school_days(span("01-01", "12-31")).size == 55
}

test "each term has its own weekdays" {
  calendar = Calendar {
    terms: [
      Term { span: span("09-19", "09-19"), weekdays: [6] },
      Term { span: span("09-07", "09-13"), weekdays: [1, 2, 3, 4] },
    ],
    holidays: [],
  }

  expect calendar.span() == span("09-07", "09-19")
  expect calendar.school_days(span("09-10", "09-30")) == [on("09-10"), on("09-19")]
}

test "a school day is left out only if it's in no term, however the newer ones are given" {
  autumn = fall_calendar(span("10-12", "10-16"))
  newer = Calendar {
    terms: [
      Term { span: span("10-20", "11-24"), weekdays: [6] },
      Term { span: span("09-07", "10-08"), weekdays: [1, 2, 3, 4, 5] },
      Term { span: span("09-14", "09-18"), weekdays: [1] },
    ],
    holidays: [Holiday { span: span("09-01", "10-09"), name: "Flood" }],
  }

  expect autumn.omitted_by(newer, on("10-08")).is_empty()
  expect autumn.omitted_by(newer, on("11-25")) == [on("10-09"), on("10-19"), on("11-25")]
  expect autumn.omitted_by(newer, on("12-31", year: 9999)).size == 5
}
