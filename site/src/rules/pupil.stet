// One real child, with all that the two schools have recorded about them.
import codec
import sha256
import ./days { Day }
import ./pairing { Answer }
import ./register { Mark }
import ./mark_owners
import ./roll { Child }
import ./sides { Both, Side }
import ./stays { Stay }
import ./year { School, Year }

pub data Pupil {
  key: Text,
  // The keys that each school's child may have had, alone or paired, under any of their names.
  possible_keys: Both<List<Text>> = Both { first: [], second: [] },
  name: Text,
  born: Day,
  records: Both<Child?>,
  // What the rolls claim.
  recorded: List<Stay>,
  // What a roll last claimed, before a newer one left the child out.
  last_stays: List<Stay> = [],
  // Marks count only on a school's own school days. Each list is in order.
  present: Both<List<Day>>,
  absent: Both<List<Day>>,
  // Whether a roll has given one of their ids to another child, who may have some of their marks.
  has_lost_id: Both<Bool> = Both { first: false, second: false },
}

pub fn Pupil.of(
  records: Both<Child?>,
  schools: Both<School>,
  year: Year,
  answers: [Answer],
) -> Pupil {
  claim identical(result.records, records) and result.key == key_for(pairing.keys_of(records))
  claim every side: Side {
    result.possible_keys.at(side)
      == if records.at(side) is some(child) {
        pairing.possible_pairs(child, side, answers).map(key_for)
      } else {
        []
      }
  }

  // Each school's own rows are cut to its own calendar.
  claim result.recorded == stays_at(:first, records, year) + stays_at(:second, records, year)

  // A mark under any of the child's ids at a school counts, on the dates when that id was theirs.
  claim every side: Side {
    every day: Day {
      result.present.at(side).has(day)
        == (year.marked_days.at(side).has(day)
          and records.at(side) is some(child)
          and mark_owners.has_mark(
            child,
            day,
            :present,
            schools.at(side).register,
            schools.at(side).reuses,
          ))
    }
  }

  claim if year.is_sound() { result.is_sound(year) }

  child = records.first else records.second else panic("a pair has at least one child")
  Pupil {
    key: key_for(pairing.keys_of(records)),
    possible_keys: sides.both(side => {
      pairing.possible_pairs(records.at(side) else return [], side, answers).map(key_for)
    }),
    name: child.name,
    born: child.born,
    records,
    recorded: Side.all.flat_map(side => {
      records.at(side)?.stays(side, year.calendars.at(side).span()) else []
    }),
    last_stays: Side.all.flat_map(side => {
      records.at(side)?.last_stays(side, year.calendars.at(side).span()) else []
    }),
    present: marked_days_with(:present, records, schools, year),
    absent: marked_days_with(:absent, records, schools, year),
    has_lost_id: sides.both(side => {
      records.at(side) is some(it) and mark_owners.has_lost_id(it, schools.at(side).reuses)
    }),
  }
}

spec fn stays_at(side: Side, records: Both<Child?>, year: Year) -> [Stay] {
  child = records.at(side) else return []
  child.stays(side, year.calendars.at(side).span())
}

// The pupil was present only on marked days, and those are listed in order.
pub spec fn Pupil.is_sound(self, year: Year) -> Bool {
  year.is_sound() and every side: Side {
    days.are_in_order(@present.at(side))
      and every day in @present.at(side) { year.marked_days.at(side).has(day) }
  }
}

// The key changes with the pairing, so what was decided of one pupil never counts for another. It
// goes in the page's address, and is hashed to keep the child's name and birth date out of that.
pub fn key_for(child_keys: Both<Text>) -> Text {
  codec.hex(sha256.sha256("{child_keys.first}~{child_keys.second}")[..8])
}

// Each school's marked days on which the pupil has the mark.
fn marked_days_with(
  mark: Mark,
  records: Both<Child?>,
  schools: Both<School>,
  year: Year,
) -> Both<List<Day>> {
  sides.both(side => {
    child = records.at(side) else return []
    school = schools.at(side)
    mark_owners.dates_for_child(
      child,
      mark,
      year.marked_days.at(side),
      school.register,
      school.reuses,
    )
  })
}

// Every key under which something may have been decided about them.
pub fn Pupil.keys(self) -> List<Text> { [@key] + @possible_keys.first + @possible_keys.second }

// The schools that have a record of the pupil.
pub fn Pupil.schools(self) -> List<Side> { Side.all.filter(side => @records.at(side) is not none) }

pub fn Pupil.recorded_at(self, side: Side) -> List<Stay> {
  @recorded.filter(stay => stay.side == side)
}

// The school's roll has left the child out, and they had a row that its calendar reaches.
pub fn Pupil.has_last_stays(self, side: Side) -> Bool { @last_stays.any(stay => stay.side == side) }

// The pupil as they'd be if no roll had left them out.
pub fn Pupil.as_enrolled(self) -> Pupil {
  Pupil { ..self, recorded: @recorded + @last_stays, last_stays: [] }
}

pub fn Pupil.ids(self) -> List<Text> { @schools().flat_map(side => @records.at(side)?.ids else []) }

// As in "Born Mar 14, 2016 · M1050 · Q2216".
pub fn Pupil.particulars(self) -> Text { (["Born {days.with_year(@born)}"] + @ids()).join(" · ") }

// What each school's office wrote on its roll.
pub fn Pupil.notes(self) -> List<(Side, Text)> {
  @schools().flat_map(side => {
    enrollments = @records.at(side)?.enrollments else []
    enrollments.filter(it => not it.note.is_empty()).map(it => (side, it.note))
  })
}
