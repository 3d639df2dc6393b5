import ./closures { Closure }
import ./findings { Findings }
import ./pairing { Answer }
import ./plan { Plan }
import ./records { Records }
import ./settlements { Settlement }
import ../files/reading
import ../helpers { on, span, stay }
import ../two_schools { Story, calendar_file, marks_of, records_of, regular, roll_of, three_files }

// What a clerk has loaded, decided and filed.
data Desk {
  files: Records,
  answers: List<Answer> = [],
  decided: Settlements = Map(),
  filed: List<Return> = [],
}

fn Desk.load(edit self, side: Side, file: Str) {
  @files.apply(side, :load(reading.read(file), @filed.last()?.statement.period.through), [])
}

fn desk_with(stories: [Story], marks_end: Str = "12-18") -> Desk {
  Desk { files: records_of(side => three_files(stories, side, span("09-07", marks_end))) }
}

fn Desk.compared(self) -> Comparison { comparison.compare(@files.schools(), @answers) }

fn Desk.settle_all(edit self) {
  compared = @compared()
  for case in compared.cases {
    if not settlements.standing(case, compared.year, @decided).is_open() { continue }
    plan = Plan.of(case.proposal) else panic("a proposal fits")
    settlements.record(edit @decided, case.pupil, Settlement.of(case, plan, ""))
  }
}

fn Desk.draw_up(self, through: Day) -> Statement {
  draw_up(through, Findings.of(@files, @answers).progress, @decided, @filed)
}

// Files a return, and gives its lines, apart from those of each school's own pupil.
fn Desk.file(edit self, through: Str) -> List<Text> {
  statement = @draw_up(on(through))
  @filed.push(statement.signed("Jo", Clock.now()))
  statement.lines
    .filter(it => it.payee.ids != "1")
    .map(it => "{it.payee.side.name} {it.payee.name}: {it.days / 100}, {it.adjustment / 100}")
    .sorted()
}

test "a count date may be any up to each school's first unmarked day" {
  desk = desk_with([], marks_end: "10-16")
  expect desk.draw_up(on("10-18")).total(:first) == 2500
  expect desk.draw_up(on("10-19")) fails Refusal.unmarked([("First school", on("10-19"))])
  expect desk.draw_up(on("10-26")) fails Refusal.unmarked([
    ("First school", on("10-19")), ("Second school", on("10-26")),
  ])
  expect desk.draw_up(on("01-01")).total(:second) == 0
  expect desk_with([]).draw_up(on("12-18") + 1_000_000).total(:second) == 7000
}

test "absences that were entered ahead of time don't let a day be claimed" {
  var desk = desk_with([], marks_end: "10-30")
  for side in Side.all {
    desk.load(side, "id,date,mark\n1,2026-10-30,P\n1,2026-11-02,A")
  }

  expect desk.draw_up(on("11-02")) fails Refusal.unmarked(_)
}

test "a name that's only spaces is blank" {
  statement = desk_with([]).draw_up(on("10-30"))
  expect statement.signed(each("", " \u{a0}"), Clock.now()) fails Refusal.blank_name
  expect statement.signed(" Jo ", Clock.now()).by == "Jo"
}

test "what was given to a child whom a roll makes two of counts for just one of them" {
  spells = [regular("Ann Lee", "a", to: "09-25"), regular("Ann Lee", "b", from: "09-28")]
  var desk = desk_with(spells)
  expect desk.file("10-30") == ["first Ann Lee: 35, 0"]

  (bea, cleo) =
    (Story { ..spells[0], name: "Ann Bea Lee" }, Story { ..spells[1], name: "Cleo Lee" })
  desk.load(:first, roll_of([bea, cleo], :first))
  desk.settle_all()
  expect desk.file("10-30") == ["first Ann Bea Lee: 0, 15", "first Cleo Lee: 0, -15"]

  desk.load(:first, roll_of([Story { ..cleo, name: "Abi Lee" }, bea], :first))
  desk.settle_all()
  expect desk.file("10-30") == ["first Abi Lee: 0, 0", "first Ann Bea Lee: 0, 0"]
}

test "a newcomer with the name that was corrected on another's record has been given nothing" {
  var desk = desk_with([regular("Ann Lee", "a")])
  _ = desk.file("10-30")
  twins = [regular("Amy Lee", "a"), regular("Ann Lee", "b")]
  desk.load(:first, roll_of(twins[..1], :first))
  desk.load(:first, roll_of(twins, :first))
  desk.load(:first, marks_of(twins, :first, span("09-07", "12-18")))
  expect desk.file("12-18") == ["first Amy Lee: 35, 0", "first Ann Lee: 35, 35"]
}

table Date  | day: Str {
  september | "09-25"
  holiday   | "10-14"
  october   | "10-30"
  november  | "11-15"
  december  | "12-18"
}

// A roll may correct one of these at a time, and the page still knows the child.
type Detail = name | birth_date | id

type Step =
  | correct(Side, Detail)
  | enroll(Side, until: Date?, is_half: Bool)
  | attend(Side, until: Date)
  | close(Side, Date)
  | close_day(Side, Date)
  | open_day(Side, Date)
  | answer(is_same: Bool)
  | settle
  | file(Date)
  | withdraw

fn Story.corrected(self, detail: Detail) -> Story {
  match detail {
    :name => Story { ..self, name: if @name == "Ann Lee" { "Zoe Park" } else { "Ann Lee" } }
    :birth_date => Story {
      ..self,
      born: if @born == "2016-03-14" { "2015-09-02" } else { "2016-03-14" },
    }
    :id => Story { ..self, id: "{@id}x" }
  }
}

// Ann is the only child at either school but its own pupil, so whatever she's called, and whoever
// she's paired with, all the other lines there are hers.
test "whatever changes between returns, a pupil has been given just her count" (steps: List<Step>) {
  set_time_limit(120s)
  var ann = sides.both(_ => two_schools.mover("Ann Lee", "10-02"))
  var desk = desk_with([ann.first])
  desk.settle_all()
  for step in [Step.file(:september)] + steps + [:settle, :file(:december)] {
    match step {
      :correct(side, detail) => {
        // A child who's left out of a roll has to come back as she was, to be known.
        if not ann.at(side).recorded.any(it => it.side == side) { continue }
        ann.at(side) = ann.at(side).corrected(detail)
        desk.load(side, ann.at(side).roll_file(side))
      }
      :enroll(side, until, is_half) => {
        share: stays.Share = if is_half { 50 } else { 100 }
        ann.at(side).recorded = if until is some(date) {
          [stay(side, "09-07", date.day, share: share)]
        } else {
          []
        }

        desk.load(side, ann.at(side).roll_file(side))
      }
      :attend(side, until) => {
        ann.at(side).attended = [stay(side, "09-07", until.day)]
        desk.load(side, ann.at(side).marks_file(side))
      }
      :close(side, date) => desk.load(side, "{calendar_file(side)}\nholiday,2026-{date.day},")
      :close_day(side, date) => {
        // The dates that aren't school days are refused.
        desk.files.apply(side, :close_day(Closure { day: on(date.day), reason: "" }), []) catch _ {
          continue
        }
      }
      :open_day(side, date) => desk.files.apply(side, :open_day(on(date.day)), [])
      :answer(is_same) => {
        keys = sides.both<Text>(side => {
          desk.files.folders.at(side).roll.first_where(it => it.ids != ["1"])?.key
            else panic("kept")
        })

        pairing.record(edit desk.answers, keys, is_same)
      }
      :settle => desk.settle_all()
      :withdraw => _ = desk.filed.pop()
      :file(date) => {
        if desk.filed.any(it => it.statement.period.through > on(date.day)) {
          expect desk.draw_up(on(date.day)) fails Refusal.before_previous(_)
        } else {
          _ = desk.file(date.day)
          expect_paid_through(on(date.day), desk)
        }
      }
    }
  }
}

fn expect_paid_through(last: Day, desk: Desk) {
  compared = desk.compared()
  for case in compared.cases {
    for side in case.pupil.schools() {
      is_own = case.pupil.name == side.name
      theirs = desk.filed
        .flat_map(it => it.statement.lines)
        .filter(it => it.payee.side == side and (it.payee.ids == "1") == is_own)
      expect theirs.size == desk.filed.size
      plan = settlements.standing(case, compared.year, desk.decided).plan() else {
        expect theirs.last() is some(Line { status: :open, days: 0, adjustment: 0, .. })
        continue
      }

      var owed = 0
      for it in plan.stays.filter(it => it.side == side) {
        owed += it.share
          * it.span.days().count(day => day <= last and compared.year.is_open(side, day))
      }

      expect theirs.sum(it => it.days + it.adjustment) == owed
    }
  }
}

// Some of the autumn's dates, which a newer calendar has in no term.
data Cut { start: Int where 0 <= it <= 102, length: Int where 1 <= it <= 21 }

fn Cut.has(self, day: Day) -> Bool { 0 <= day - on("09-07") - @start < @length }

test "whatever terms a newer calendar has, the next return takes back ten days at most" (
  side: Side,
  count_date: Date,
  cuts: List<Cut>,
) {
  set_time_limit(120s)
  var desk = desk_with([])
  _ = desk.file(count_date.day)

  holiday = helpers.calendars().at(side).holidays[0].span
  var file = "kind,from,to\nholiday,{days.date(holiday.from)},{days.date(holiday.to)}", lost = 0
  for day in span("09-07", "12-18").days() {
    if not cuts.any(cut => cut.has(day)) {
      file.add("\nterm,{days.date(day)},{days.date(day)}")
    } else if day <= on(count_date.day) and days.weekday(day) <= 5 and not holiday.has(day) {
      lost += 1
    }
  }

  desk.load(side, "{file}\nterm,2027-01-04,2027-06-11") catch :omits_days(count) {
    expect count == lost and lost > 10
  }

  next = desk.draw_up(on(count_date.day))
  expect next.total(side) == if lost <= 10 { -100 * lost } else { 0 }
  expect next.total(side.other()) == 0
}
