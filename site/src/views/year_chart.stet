// The whole year at once: double claims rise above the line, and gaps hang below it.
import ../rules/days
import ../rules/tally { Tally }
import ../rules/year { Year }
import ../timeline/lanes { Axis, Lane, Piece, one_day }
import ../timeline/scale { Scale }

pub view YearChart(tallies: [Tally], year: Year) {
  live shown = Scale { window: year.span() }

  <figure class="timeline year-chart" aria-label="Double claims and gaps on each date">
    <div class="timeline-body">
      <Axis scale={@shown}/>
      <Columns
        label="Claimed twice"
        scale={@shown}
        counts={tallies.map(it => (it.on_rolls.doubled, it.now.doubled))}
        class="doubled"
      />
      <Columns
        label="At neither school"
        scale={@shown}
        counts={tallies.map(it => (it.on_rolls.in_gap, it.now.in_gap))}
        class="in-gap"
      />
    </div>
    <figcaption>
      <span>
        <strong>"Days claimed twice: "</strong>
        "{tallies.sum(it => it.on_rolls.doubled)} on the rolls, {tallies.sum(it => it.now.doubled)} now. "
        <strong>"Days at neither school: "</strong>
        "{tallies.sum(it => it.on_rolls.in_gap)} on the rolls, {tallies.sum(it => it.now.in_gap)} now."
      </span>
      <span class="muted">"Pale columns are what's been settled away."</span>
    </figcaption>
  </figure>
}

// For each date, `counts` has the number of pupils on the rolls, and then the number now.
view Columns(label: Str, scale: Scale, counts: [(Int, Int)], ...div) {
  live tallest = max(counts.map(it => max(it.0, it.1)).max() else 0, 1)

  <div ... style.--rows="{min(@tallest, 6)}">
    <Lane label={label}>
      for at, (before, now) in counts if before + now > 0 key at {
        day = scale.window.from + at
        <Piece
          span={one_day(day)}
          scale={scale}
          class="column"
          data-tip="{days.with_weekday(day)}: {before} on the rolls, {now} now"
        >
          <i class="before" style.height="{100 * before / @tallest}%"></i>
          <i class="now" style.height="{100 * now / @tallest}%"></i>
        </Piece>
      }
    </Lane>
  </div>
}
