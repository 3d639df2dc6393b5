// The lower part of a timeline, which shows what's to be counted, and lets it be dragged.
import ./grips { Grip }
import ./lanes { Bar, DaysOff, Faults, Lane, Piece, one_day }
import ./scale { Scale }
import ../rules/days
import ../rules/sides { Side }
import ../rules/stays { Stay }
import ../rules/year { Year }

// Every move starts from the stays as they were when the grip was taken.
data Drag { grip: Grip, start_x: F64, before: List<Stay> }

pub view CountedLanes(
  heading: Str,
  schools: [Side],
  counted: [Stay],
  year: Year,
  scale: Scale,
  can_move: Bool,
  on.move: List<Stay>,
) {
  var drag: Drag? = none

  fn follow(pointer: PointerEvent) {
    held = @drag else return
    day = held.grip.day(held.before)
    target = scale.dragged(day, (pointer.client_x - held.start_x) / pointer.width)
    on.move(
      if target == day { held.before } else { held.grip.moved_near(target, held.before, year) }
    )
  }

  fn cancel() {
    if @drag.take() is some(held) { on.move(held.before) }
  }

  // With an `on.pointerdown`, a lane goes on hearing the pointer after it has left the lane.
  <div
    class="lanes counted"
    class.movable={can_move}
    on.pointerup={@drag = none}
    on.pointercancel={cancel()}
    on.keydown.escape={cancel()}
  >
    <Lane label={heading} class="flags" on.pointerdown={} on.pointermove={follow(event)}>
      for at, grip in grips.handover_grips(counted) key at {
        <Piece span={one_day(grip.day(counted))} scale={scale} class="handover">
          <span>
            {days.short(grip.day(counted))}
            if can_move {
              <Handle
                grip={grip}
                label="Handover {at + 1}"
                list={counted}
                year={year}
                drag={edit @drag}
                on.move={on.move(value)}
              />
            }
          </span>
        </Piece>
      }
    </Lane>
    for side in schools {
      <Lane
        label={year.names.at(side)}
        class="stays side-{side.name}"
        on.pointerdown={}
        on.pointermove={follow(event)}
      >
        <DaysOff calendar={year.calendars.at(side)} scale={scale}/>
        for at, stay in counted if stay.side == side key at {
          <Bar stay={stay} scale={scale}/>
          if can_move {
            <Piece span={one_day(stay.span.from)} scale={scale} class="edge first-day">
              <Handle
                grip={:start(at)}
                label="Start of period {at + 1}"
                list={counted}
                year={year}
                drag={edit @drag}
                on.move={on.move(value)}
              />
            </Piece>
            <Piece span={one_day(stay.span.to)} scale={scale} class="edge last-day">
              <Handle
                grip={:end(at)}
                label="End of period {at + 1}"
                list={counted}
                year={year}
                drag={edit @drag}
                on.move={on.move(value)}
              />
            </Piece>
          }
        }
      </Lane>
    }
    <Lane label="Together" class="faults"><Faults list={counted} year={year} scale={scale}/></Lane>
  </div>
}

view Handle(
  grip: Grip,
  label: Str,
  list: [Stay],
  year: Year,
  edit drag: Drag?,
  on.move: List<Stay>,
) {
  <div
    class="grip"
    role="slider"
    tabindex="0"
    aria-label={label}
    aria-valuenow={grip.day(list) - year.span().from}
    aria-valuemax={year.span().size() - 1}
    aria-valuetext={days.with_weekday(grip.day(list))}
    on.pointerdown={
      if event.button == 0 { @drag = Drag { grip, start_x: event.client_x, before: list } }
    }
    on.keydown.left.prevent={on.move(grip.stepped(false, list, year))}
    on.keydown.right.prevent={on.move(grip.stepped(true, list, year))}
  ></div>
}
