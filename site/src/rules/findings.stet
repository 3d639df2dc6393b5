// All that follows from the loaded files, and from the clerk's answers about who is who.
import ./comparison { Comparison }
import ./departures { Departure }
import ./pairing { Answer }
import ./pupil { Pupil }
import ./records { Obstacle, Records }

pub type Progress = compared(Comparison) | blocked(Obstacle)

pub data Findings {
  progress: Progress,
  pupils: List<Pupil> = [],
  // The children who left without appearing elsewhere, whether or not they've been explained.
  departed: List<Departure> = [],
}

pub fn Findings.of(files: Records, answers: [Answer]) -> Findings {
  claim if result.progress is :compared(found) {
    every case in found.cases {
      if departures.departure(case.pupil, found.year) is some(it) { result.departed.has(it) }
    }
  }

  claim every it in result.departed {
    result.progress is :compared(found) and departures.is_unaccounted_for(it.pupil, found.year)
  }

  schools = files.schools() catch obstacle { return Findings { progress: :blocked(obstacle) } }
  compared = comparison.compare(schools, answers)
  pupils = compared.cases.map(case => case.pupil)
  departed = pupils.filter_map(pupil => departures.departure(pupil, compared.year))
  Findings { progress: :compared(compared), pupils, departed }
}
