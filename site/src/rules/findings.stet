// All that follows from the loaded files, and from the clerk's answers about who is who.
import ./comparison { Comparison }
import ./days { Day }
import ./departures { Departure }
import ./listings
import ./pairing { Answer }
import ./pupil { Pupil }
import ./records { Obstacle, Records }
import ./roll { Child }
import ./sides { Side }
import ./year { Year }

part proofs/findings

pub type Progress = compared(Comparison) | blocked(Obstacle)

pub data Findings {
  progress: Progress,
  // There's a year, and there are pupils, once both rolls and both calendars are in.
  year: Year? = none,
  pupils: List<Pupil> = [],
  // The children who left without appearing elsewhere, whether or not they've been explained.
  departed: List<Departure> = [],
}

pub fn Findings.of(files: Records, answers: [Answer]) -> Findings {
  claim if result.progress is :compared(found) {
    every case in found.cases {
      if departures.departure(case.pupil, found.year, listed: files.listed) is some(it) {
        result.departed.has(it)
      }
    }
  }

  claim every it in result.departed {
    listings.is_unseen_since_listed(it.pupil, files.listed)
      or result.progress is :compared(found) and departures.is_unaccounted_for(it.pupil, found.year)
  }

  claim result.follow_from(files)

  // The cases, the counts and the returns go by these days, which leave out the closed ones.
  claim if result.progress is :compared(found) {
    every side: Side {
      every day: Day {
        found.year.is_open(side, day) == files.folders.at(side).has_school_on(day)
      }
    }
  }

  schools = files.schools() catch obstacle { return blocked(obstacle, files, answers) }
  compared = comparison.compare(schools, answers)
  year = compared.year
  pupils = compared.cases.map(case => case.pupil)
  proof count_as_everyone(pupils, files)
  departed = pupils.filter_map(pupil => departures.departure(pupil, year, listed: files.listed))
  Findings { progress: :compared(compared), year, pupils, departed }
}

// Whether or not the schools can be compared, whoever was listed and hasn't been seen is missing.
spec fn Findings.follow_from(self, files: Records) -> Bool {
  (if files.as_loaded() is none { @departed.is_empty() } else { has_everyone(@pupils, files) })
    and (every pupil in @pupils {
      if listings.is_unseen_since_listed(pupil, files.listed) {
        any it in @departed { it.pupil == pupil }
      }
    })
    and every it in @departed {
      @pupils.has(it.pupil) and departures.is_last_known(it.last_seen, it.pupil, files.listed)
    }
}

// The pupils' records are just the children on the two rolls.
spec fn has_everyone(pupils: [Pupil], files: Records) -> Bool {
  every side: Side {
    every child: Child {
      files.folders.at(side).roll.has(child)
        == any pupil in pupils { pupil.records.at(side) == child }
    }
  }
}

// Files that can't be compared put nobody on the list, and don't empty it either.
fn blocked(obstacle: Obstacle, files: Records, answers: [Answer]) -> Findings {
  claim result.progress == :blocked(obstacle) and result.follow_from(files)
  claim every it in result.departed { listings.is_unseen_since_listed(it.pupil, files.listed) }

  schools = files.as_loaded() else return Findings { progress: :blocked(obstacle) }
  year = Year.of(schools)
  pupils = pairing.pair(sides.both(side => schools.at(side).roll), answers)
    .map(records => Pupil.of(records, schools, year, answers))
  proof count_as_everyone(pupils, files)
  departed = pupils.filter_map(pupil => departures.still_missing(pupil, files.listed))
  Findings { progress: :blocked(obstacle), year, pupils, departed }
}

pub fn Findings.missing(self) -> List<Pupil> { @departed.map(it => it.pupil) }
