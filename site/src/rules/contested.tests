import ../helpers { pupil_with, span, stay }

test "contested days are divided as they were attended, to the nearest ten percent" {
  pupil = pupil_with([], [stay(:first, "09-07", "09-08"), stay(:second, "09-09", "10-09")])
  expect first_schools_portion(pupil, span("09-07", "09-09")) == 70
  expect first_schools_portion(pupil, span("09-08", "09-10")) == 30

  // One day in 24 is nearer to nothing, but the school did have the child.
  expect first_schools_portion(pupil, span("09-08", "10-09")) == 10
}

test "days attended at neither school go to whichever saw the child last" {
  later = each(Side.first, :second)
  pupil = pupil_with([], [stay(later.other(), "09-07", "09-08"), stay(later, "09-09", "09-10")])
  expect first_schools_portion(pupil, span("09-14", "09-18"))
    == if later == :first { 100 } else { 0 }
}
