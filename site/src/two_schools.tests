// The files of two small schools, for tests that follow one child through them. Both teach from
// September 7 to December 18, which is 70 school days, and each has a pupil who's always present.
import test_tabs { BrowserTab, css }
import ./browsing { drop, emptied, go_to, load_newer }
import ./files/reading
import ./helpers { on, span, stay }
import ./rules/days { Span }
import ./rules/records { Records }
import ./rules/sides { Side }
import ./rules/stays { Stay }

// A child with no stay at a school is left out of its files.
pub data Story {
  name: Text,
  id: Text = "2",
  born: Text = "2016-03-14",
  recorded: List<Stay>,
  attended: List<Stay>,
  marks_end: Text = "12-18",
}

// Every child who moves on October 5 has these rolls, whose first was closed five weeks late.
pub fn mover(name: Str, last_at_first: Str) -> Story {
  joined = stay(:second, "10-05", "12-18")
  Story {
    name,
    recorded: [stay(:first, "09-07", "11-06"), joined],
    attended: [stay(:first, "09-07", last_at_first), joined],
  }
}

// He stops coming after September 25, and the roll never says so.
pub fn gil() -> Story {
  recorded = [stay(:first, "09-07", "12-18")]
  Story { name: "Gil", id: "g", recorded, attended: [stay(:first, "09-07", "09-25")] }
}

// A newcomer who has been given Gil's id.
pub fn hal(from: Str) -> Story {
  Story { ..regular("Hal", "g", from: from), born: "2015-05-05" }
}

// A full-time pupil at the first school, who's present on every day that the roll gives.
pub fn regular(name: Str, id: Str, from: Str = "09-07", to: Str = "12-18") -> Story {
  enrolled = [stay(:first, from, to)]
  Story { name, id, recorded: enrolled, attended: enrolled }
}

pub fn calendar_file(side: Side) -> Text {
  holiday = helpers.calendars().at(side).holidays[0].span
  "kind,from,to\nterm,2026-09-07,2026-12-18\nholiday,{days.date(holiday.from)},{days.date(holiday.to)}"
}

pub fn roll_of(stories: [Story], side: Side) -> Text {
  var file = "id,name,born,from,to,share\n1,{side.name},201{Int(side)}-01-01,2026-09-07,,"
  for story in stories {
    for it in story.recorded.filter(it => it.side == side) {
      to = if it.span.to == on("12-18") { "" } else { "{days.date(it.span.to)}" }
      from = days.date(it.span.from)
      file.add("\n{story.id},{story.name},{story.born},{from},{to},{it.share}%")
    }
  }

  file
}

pub fn marks_of(stories: [Story], side: Side, dates: Span) -> Text {
  var file = "id,date,mark"
  holiday = helpers.calendars().at(side).holidays[0].span
  for day in dates.days() {
    if days.weekday(day) > 5 or holiday.has(day) { continue }
    file.add("\n1,{days.date(day)},P")
    for story in stories {
      if helpers.is_present(story.attended, side, day) {
        file.add("\n{story.id},{days.date(day)},P")
      } else if stays.share_at(story.recorded, side, day) > 0 {
        file.add("\n{story.id},{days.date(day)},A")
      }
    }
  }

  file
}

pub fn Story.roll_file(self, side: Side) -> Text { roll_of([self], side) }

pub fn Story.marks_file(self, side: Side) -> Text {
  marks_of([self], side, span("09-07", @marks_end))
}

// A school's calendar, roll and marks.
pub fn three_files(stories: [Story], side: Side, marked: Span) -> List<Text> {
  [calendar_file(side), roll_of(stories, side), marks_of(stories, side, marked)]
}

pub fn Story.files(self, side: Side) -> List<Text> {
  three_files([self], side, span("09-07", @marks_end))
}

// Loads a school's files with no page, and so without listing anyone.
pub fn load_into(edit files: Records, side: Side, texts: [Text]) {
  for text in texts { files.folders.at(side).load(reading.read(text)) }
}

// The records that each school's files make.
pub fn records_of(texts_for: fn(Side) -> List<Text>) -> Records {
  var files = Records.empty()
  for side in Side.all { load_into(edit files, side, texts_for(side)) }
  files
}

// Each of these has 35 school days at either school.
pub fn early() -> Span { span("09-07", "10-30") }
pub fn late() -> Span { span("11-02", "12-18") }

// Loads the children's files into an empty page, with the marks for those dates.
pub fn open_with(stories: [Story], marked: Span) -> BrowserTab {
  tab = emptied()
  for side in Side.all { drop(tab, side, three_files(stories, side, marked)) }
  go_to(tab, "/")
  tab
}

pub fn add_marks(tab: BrowserTab, stories: [Story], marked: Span) {
  for side in Side.all { load_newer(tab, side, [marks_of(stories, side, marked)]) }
}

// Loads the files into an empty page, which then shows the child's case.
pub fn Story.open(self) -> BrowserTab { open_with([self], span("09-07", @marks_end)) }

// The status, the days claimed and the days corrected, at each of the child's schools.
pub fn Story.funding(self, tab: BrowserTab) -> List<Text> {
  go_to(tab, "/funding")
  rows = tab.texts(css("tbody td")).chunks(7).filter(row => row[0] == @name)
  go_to(tab, "/")
  rows.map(row => row[3..6].join(" | "))
}
