import ../helpers { Sketch, stay }

test "a plan is refused just when some date has too much" (sketches: List<Sketch>) {
  list = sketches.map(sketch => sketch.stay())
  expect (Plan.of(list) is none) == not stays.excess_days(list).is_empty()
}

test "an overlap on a weekend is still too much" {
  expect Plan.of([stay(:first, "09-07", "10-03"), stay(:second, "10-03", "11-27", share: 1)])
    is none
}

test "a saved plan that was edited to hold too much doesn't load" {
  shared = [stay(:first, "09-07", "11-27", share: 60), stay(:second, "09-07", "11-27", share: 40)]
  saved = json.encode(Plan.of(shared) else panic("that fits"))
  expect json.try_decode<Plan>(saved) is not none
  expect json.try_decode<Plan>(saved.replace(`"share":40`, `"share":41`)) is none
}
