import ./sides { Side }

// Few names are drawn, so that returns have payees in common.
type Name = ann | anne | bo
type Step = add(List<(Side, Name, Status, Int)>) | withdraw(at: u8)

fn return_of(lines: List<Line>, through: Int) -> Return {
  schools = Both<Text> { first: "Ash", second: "Beech" }
  statement = Statement { period: Period { after: none, through }, schools, lines }
  Return { statement, by: "Jo", filed: Clock.now() }
}

test "returns are read back as they were filed, and only the latest is withdrawn" (
  steps: List<Step>,
) {
  var saved = Cabinet(), model = List<Return>()
  for number, step in steps {
    match step {
      :add(drawn) => {
        lines = drawn.map(((side, name, status, days)) => {
          payee = Payee { side, key: "key", ids: "7", name: name.name }
          Line { payee, status, days, adjustment: -number }
        })

        model.push(return_of(lines, number))
        saved.add(return_of(lines, number))
      }
      :withdraw(at) => {
        chosen = copy model.get(at % 3) else continue
        is_latest = at % 3 == model.size - 1
        expect saved.withdraw(chosen) == is_latest
        if is_latest { _ = model.pop() }
      }
    }

    saved = json.decode<Cabinet>(json.encode(saved))
    expect saved.returns() == model
  }
}

test "twelve returns for two schools of 800 with long names take a fifth of the storage" {
  name = "María de los Ángeles Fernández-Montgomery de la Cruz"
  lines = List.filled_by(1600, at => {
    payee = Payee { side: :second, key: "{name}-{at}-2016-03-14", ids: "{at}".repeat(9), name }
    Line { payee, status: :as_recorded, days: 2250, adjustment: -1250 }
  })

  var saved = Cabinet()
  for month in 0..12 { saved.add(return_of(lines, month)) }
  expect json.encode(saved).size < 1_000_000
}

test "a saved line whose payee is missing isn't read" {
  var saved = Cabinet()
  payee = Payee { side: :first, key: "ann", ids: "7", name: "Ann" }
  saved.add(return_of([Line { payee, status: :open, days: 0, adjustment: 0 }], 0))
  expect json.try_decode<Cabinet>(json.encode(saved).replace("[[0,", "[[1,")) is none
}
