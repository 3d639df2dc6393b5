// One pupil's year, day by day: what each school recorded, and under that what's to be counted.
import ./counted_lanes { CountedLanes }
import ./in_words { PupilInWords }
import ./lanes { Axis, Bar, DaysOff, Faults, Holidays, Lane, Piece, one_day }
import ./scale { Scale }
import ../rules/cases { Case }
import ../rules/days
import ../rules/pupil { Pupil }
import ../rules/sides { Side }
import ../rules/stays { Stay }
import ../rules/year { Year }

// `counted` are the stays to draw under the heading, if there is one.
pub view Timeline(
  case: Case,
  year: Year,
  heading: Str = "",
  counted: [Stay] = [],
  can_move: Bool = false,
  on.move: List<Stay>,
) {
  var shows_all = false
  live close_up = scale.close_up(case, year)
  live shown = Scale { window: if @shows_all { year.span() } else { @close_up } }

  <figure class="timeline" aria-label="Day by day">
    <div class="timeline-body">
      <Axis scale={@shown}/>
      for side in case.pupil.schools() {
        <SchoolLanes pupil={case.pupil} side={side} year={year} scale={@shown}/>
      }
      <Lane label="Rolls together" class="faults recorded">
        <Faults list={case.pupil.recorded} year={year} scale={@shown}/>
      </Lane>
      if not heading.is_empty() {
        <CountedLanes
          heading={heading}
          schools={case.pupil.schools()}
          counted={counted}
          can_move={can_move}
          on.move={on.move(value)}
          year={year}
          scale={@shown}
        />
      }
    </div>
    <PupilInWords pupil={case.pupil} heading={heading} counted={counted} year={year}/>
    <figcaption>
      <Legend/>
      if can_move {
        <small class="hint wide-only">"Drag a date to change it"</small>
      }
      if @close_up != year.span() {
        <div class="segmented" role="group" aria-label="Dates shown">
          <button
            type="button"
            class="small"
            aria-pressed={not @shows_all}
            on.click={@shows_all = false}
          >
            "Close up"
          </button>
          <button
            type="button"
            class="small"
            aria-pressed={@shows_all}
            on.click={@shows_all = true}
          >
            "All dates"
          </button>
        </div>
      }
    </figcaption>
  </figure>
}

view SchoolLanes(pupil: Pupil, side: Side, year: Year, scale: Scale) {
  <div class="lanes school side-{side.name}">
    <Lane label={year.names.at(side)} class="holidays">
      <DaysOff calendar={year.calendars.at(side)} scale={scale}/>
      <Holidays calendar={year.calendars.at(side)} scale={scale}/>
    </Lane>
    <Lane label="On the roll" class="roll">
      <DaysOff calendar={year.calendars.at(side)} scale={scale}/>
      for at, stay in pupil.recorded_at(side) key at { <Bar stay={stay} scale={scale}/> }
    </Lane>
    <Lane label="Attended" class="marks">
      <DaysOff calendar={year.calendars.at(side)} scale={scale}/>
      for day in pupil.present.at(side) {
        <Piece
          span={one_day(day)}
          scale={scale}
          class="present"
          data-tip="Present {days.with_weekday(day)}"
        ></Piece>
      }
      for day in pupil.absent.at(side) if not pupil.present.at(side).has(day) {
        <Piece
          span={one_day(day)}
          scale={scale}
          class="absent"
          data-tip="Absent {days.with_weekday(day)}"
        ></Piece>
      }
    </Lane>
  </div>
}

view Legend() {
  <ul class="legend">
    <li><i class="present"></i>"Present"</li>
    <li><i class="absent"></i>"Absent"</li>
    <li><i class="day-off"></i>"School shut"</li>
    <li><i class="excess"></i>"Over 100%"</li>
    <li><i class="gap"></i>"At neither school"</li>
  </ul>
}
