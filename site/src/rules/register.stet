// A school's attendance marks.
import json { Json }
import ./days { Day, Span }

pub table Mark | letter: u8 {
  present      | 'P'
  absent       | 'A'
}

pub data Entry { id: Text, day: Day, mark: Mark }

const unmarked: u8 = '.'

// Each id has a line of text with a letter for each date of the span. That way a whole year of a
// large school fits in the browser's storage.
pub type Register { pub readonly span: Span, lines: Map<Text, Text> }
pub Register is Json

// Where a day has several marks, such as for morning and afternoon, one "present" is enough.
pub fn Register.of(entries: [Entry]) -> Register? {
  dates = entries.map(entry => entry.day)
  span = try Span.of(try dates.min(), try dates.max())
  blank = List.filled(span.size(), unmarked)

  var letters = Map<Text, List<u8>>()
  for entry in entries {
    if not letters.has(entry.id) { letters[entry.id] = blank }
    edit line = letters.get(entry.id) else panic("it was just added")
    at = entry.day - span.from
    if line[at] != Mark.present.letter { line[at] = entry.mark.letter }
  }

  var lines = Map<Text, Text>()
  for id, line in letters { lines[id] = line.utf8_lossy() }
  Register { span, lines }
}

// A register in which nobody has been marked.
pub fn Register.blank(span: Span) -> Register { Register { span, lines: Map() } }

// The newer register's marks, and the earlier ones wherever it has none.
pub fn Register.updated(self, newer: Register) -> Register {
  claim result.span == @span.joined(newer.span)
  claim every id: Text { result.has_id(id) == (@has_id(id) or newer.has_id(id)) }
  claim every id: Text {
    every day: Day {
      every mark: Mark {
        if result.span.has(day) {
          result.has_mark(id, day, mark) == @has_updated_mark(newer, id, day, mark)
        }
      }
    }
  }

  span = @span.joined(newer.span)
  ids = @ids() + newer.ids().filter(id => not @has_id(id))
  var lines = Map<Text, Text>()
  for done, id in ids {
    invariant every it: Text { lines.has(it) == ids[..done].has(it) }
    invariant every it, line in lines { @is_updated_line(line, newer, it, span) }

    lines[id] = @updated_line(newer, id, span)
  }

  Register { span, lines }
}

fn Register.updated_line(self, newer: Register, id: Text, span: Span) -> Text {
  claim @is_updated_line(result, newer, id, span)

  line_of(span.days().map(day => newer.mark_on(id, day) else @mark_on(id, day)))
}

spec fn Register.is_updated_line(self, line: Text, newer: Register, id: Text, span: Span) -> Bool {
  line.size == span.to - span.from + 1 and every day: Day {
    every mark: Mark {
      if span.has(day) {
        (line[day - span.from] == mark.letter) == @has_updated_mark(newer, id, day, mark)
      }
    }
  }
}

// A mark changes only if the newer register has one for that very id and date.
pub spec fn Register.has_updated_mark(
  self,
  newer: Register,
  id: Text,
  day: Day,
  mark: Mark,
) -> Bool {
  if newer.has_mark(id, day, :present) or newer.has_mark(id, day, :absent) {
    newer.has_mark(id, day, mark)
  } else {
    @has_mark(id, day, mark)
  }
}

// Takes away an id's marks on those dates.
pub fn Register.erase(edit self, id: Text, dates: [Day]) {
  claim @span == old @span
  claim every it: Text {
    every day: Day {
      every mark: Mark {
        @has_mark(it, day, mark)
          == ((old self).has_mark(it, day, mark) and not (it == id and dates.has(day)))
      }
    }
  }

  size = @lines.get(id)?.size else return
  @lines[id] = line_of(List.filled_by(size, at => {
    if dates.has(@span.from + at) { none } else { @mark_on(id, @span.from + at) }
  }))
}

fn line_of(marks: [Mark?]) -> Text {
  claim result.size == marks.size
  claim every at, it in marks {
    every mark: Mark { (result[at] == mark.letter) == (it == mark) }
  }

  var line = ""
  for mark in marks { line.push(mark?.letter else unmarked) }
  line
}

pub fn Register.mark_on(self, id: Str, day: Day) -> Mark? {
  claim every mark: Mark { (result == mark) == @has_mark(id, day, mark) }

  letter = try (try @lines.get(id)).bytes.get(day - @span.from)
  Mark.all.first_where(mark => mark.letter == letter)
}

pub fn Register.has_id(self, id: Str) -> Bool { @lines.has(id) }

pub fn Register.ids(self) -> List<Text> { @lines.keys() }

// Those of the dates on which any of these ids has the mark.
pub fn Register.dates_for_ids(self, mark: Mark, ids: [Text], dates: [Day]) -> List<Day> {
  claim every day: Day {
    result.has(day) == (dates.has(day) and any id in ids { @has_mark(id, day, mark) })
  }

  claim if days.are_in_order(dates) { days.are_in_order(result) }

  lines = ids.filter_map(id => @lines.get(id))
  dates.filter(day => lines.any(line => line.bytes.get(day - @span.from) == mark.letter))
}

pub spec fn Register.has_mark(self, id: Text, day: Day, mark: Mark) -> Bool {
  @lines.get(id) is some(line)
    and 0 <= day - @span.from < line.size
    and line[day - @span.from] == mark.letter
}

pub spec fn Register.has_anyone(self, day: Day, mark: Mark) -> Bool {
  @span.has(day) and any id, _ in @lines { @has_mark(id, day, mark) }
}

// The dates on which anyone has the mark.
pub fn Register.dates_for_anyone(self, mark: Mark) -> List<Day> {
  claim every day: Day { result.has(day) == @has_anyone(day, mark) }
  claim days.are_in_order(result)

  @span.days()
    .filter(day => @lines.any((_, line) => line.bytes.get(day - @span.from) == mark.letter))
}
