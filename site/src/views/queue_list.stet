// The list of cases, down the side of the page.
import ../rules/days { Span }
import ../rules/queue { Group, Item }

pub view QueueList(items: [Item], current: Str, year: Span) {
  live left = items.count(item => item.group == :open)
  live done = items.count(item => item.group == :settled)

  <nav class="queue" aria-label="Cases">
    <div class="tally">
      <p><strong>"{@done} of {@done + @left}"</strong> " settled"</p>
      <progress aria-label="Cases settled" value={@done} max={max(@done + @left, 1)}></progress>
    </div>
    for group in Group.all if items.any(item => item.group == group) {
      <h2>{group.title}</h2>
      <ul data-group={group.name}>
        for item in items if item.group == group {
          <li>
            <a href="/?pupil={item.key}" aria-current={if item.key == current { "true" }}>
              <span class="name">{item.name}</span>
              <small class="detail finding-{item.finding.name}">{item.detail}</small>
              <Thumbnail item={item} year={year}/>
            </a>
          </li>
        }
      </ul>
    }
  </nav>
}

// The whole year in miniature, with a line for each school.
view Thumbnail(item: Item, year: Span) {
  <svg
    class="thumbnail"
    viewBox="0 0 {year.size()} 22"
    preserveAspectRatio="none"
    aria-hidden="true"
  >
    <path d="M0 5H{year.size()}M0 17H{year.size()}"/>
    for at, stay in item.stays key at {
      <rect
        class="side-{stay.side.name}"
        x={stay.span.from - year.from}
        width={stay.span.size()}
        y={5.0 + 12.0 * F64(Int(stay.side)) - F64(stay.share) / 25.0}
        height={F64(stay.share) / 12.5}
      />
    }
  </svg>
}
