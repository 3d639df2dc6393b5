import ../helpers { on, span, stay }

expect key_for("NÚÑEZ, José", 0) == "jose-nunez-1970-01-01"
expect key_for("Mae O’Neil-Park", 0) == key_for("Mae  ONeil Park", 0)
expect key_for("Ann Lee", 0) != key_for("Ann Lee", 1)

test "an enrollment is cut to the school's year" {
  year = span("09-07", "11-27")
  enrollments = [
    Enrollment { from: on("01-05"), to: none, share: 100 },
    Enrollment { from: on("01-05"), to: on("06-12"), share: 100 },
  ]

  ann = Child { key: "ann", name: "Ann Lee", born: 0, ids: ["1"], enrollments }
  expect ann.stays(:second, year) == [stay(:second, "09-07", "11-27")]
}
