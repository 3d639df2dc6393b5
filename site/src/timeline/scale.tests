import ../helpers { fall, on, pupil_with, span, stay }

test "dates are placed by the window, and can't be dragged out of it" {
  scale = Scale { window: span("09-22", "10-11") }
  expect scale.left(on("09-27")) == 25.0 and scale.width(span("10-01", "10-02")) == 10.0
  expect [-1.0, 0.01, 0.7, 3.0].map(it => scale.dragged(on("09-27"), it))
    == ["09-22", "09-27", "10-11", "10-11"].map(on)
  expect scale.months() == [span("09-22", "09-30"), span("10-01", "10-11")]
}

test "a close-up is of six weeks round the move, within the year" {
  moved = [stay(:first, "09-07", "09-15"), stay(:second, "09-16", "11-27")]
  expect close_up(Case.of(pupil_with(moved, moved), fall()), fall()) == span("09-07", "10-18")

  stayed = [stay(:first, "09-07", "11-27")]
  expect close_up(Case.of(pupil_with(stayed, stayed), fall()), fall()) == fall().span()
}
