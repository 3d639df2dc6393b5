// The whole year at once: double claims rise above the line, and gaps hang below it.
import ../rules/days { Day }
import ../rules/tally { Tally }
import ../rules/year { Year }
import ../timeline/in_words { InWords, Section }
import ../timeline/lanes { Axis, Lane, Piece, one_day }
import ../timeline/scale { Scale }

pub view YearChart(tallies: [Tally], year: Year) {
  live shown = Scale { window: year.span() }
  live doubled = tallies.map(it => (it.on_rolls.doubled, it.now.doubled))
  live in_gap = tallies.map(it => (it.on_rolls.in_gap, it.now.in_gap))

  <figure class="timeline year-chart" aria-label="Double claims and gaps on each date">
    <div class="timeline-body">
      <Axis scale={@shown}/>
      <Columns label="Claimed twice" scale={@shown} counts={@doubled} class="doubled"/>
      <Columns label="At neither school" scale={@shown} counts={@in_gap} class="in-gap"/>
    </div>
    <InWords>
      <Section title="Claimed twice" lines={column_labels(@doubled, year.span().from)}/>
      <Section title="At neither school" lines={column_labels(@in_gap, year.span().from)}/>
    </InWords>
    <figcaption>
      <span>
        <strong>"Days claimed twice: "</strong>
        "{tallies.sum(it => it.on_rolls.doubled)} on the rolls, {tallies.sum(it => it.now.doubled)} now. "
        <strong>"Days at neither school: "</strong>
        "{tallies.sum(it => it.on_rolls.in_gap)} on the rolls, {tallies.sum(it => it.now.in_gap)} now."
      </span>
      <span class="muted">"Pale columns are what's been settled away."</span>
    </figcaption>
  </figure>
}

// For each date, `counts` has the number of pupils on the rolls, and then the number now.
view Columns(label: Str, scale: Scale, counts: [(Int, Int)], ...div) {
  live tallest = max(counts.map(it => max(it.0, it.1)).max() else 0, 1)

  <div ... style.--rows="{min(@tallest, 6)}">
    <Lane label={label}>
      for at, (before, now) in counts if before + now > 0 key at {
        day = scale.window.from + at
        <Piece
          span={one_day(day)}
          scale={scale}
          class="column"
          data-tip={column_label(day, before, now)}
        >
          <i class="before" style.height="{100 * before / @tallest}%"></i>
          <i class="now" style.height="{100 * now / @tallest}%"></i>
        </Piece>
      }
    </Lane>
  </div>
}

fn column_label(day: Day, before: Int, now: Int) -> Text {
  "{days.with_weekday(day)}: {before} on the rolls, {now} now"
}

fn column_labels(counts: [(Int, Int)], start: Day) -> List<Text> {
  var labels = List<Text>()
  for at, (before, now) in counts {
    if before + now > 0 { labels.push(column_label(start + at, before, now)) }
  }

  labels
}
