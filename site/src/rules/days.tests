import ../helpers { on, span }

expect with_weekday(on("10-09")) == "Fri, Oct 9"
expect span("10-09", "11-02").label() == "Oct 9 – Nov 2"
expect span("10-09", "10-09").label() == "Oct 9"
expect parse("2026-02-30") is none
expect span("10-01", "10-09").within(span("10-09", "10-20")) == span("10-09", "10-09")
expect span("10-01", "10-08").within(span("10-09", "10-20")) is none
expect runs([1, 2, 3, 5]) == [Span { from: 1, to: 3 }, Span { from: 5, to: 5 }]

test "weekdays agree with the standard library's" (day: i16) {
  expect weekday(day) == date(day).weekday()
}
