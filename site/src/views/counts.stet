// What a settlement does to each school's day count for one pupil.
import ../rules/funding { as_change, in_days }
import ../rules/pupil { Pupil }
import ../rules/stays { Stay, day_count }
import ../rules/year { Year }

pub view Counts(pupil: Pupil, counted: [Stay], year: Year) {
  live gaps = stays.gap_days(counted, year.calendars).size

  <div class="counts">
    <h2>"Days for funding"</h2>
    <dl>
      for side in pupil.schools() {
        claimed = day_count(pupil.recorded, side, year.calendars.at(side))
        corrected = day_count(counted, side, year.calendars.at(side))
        <div class="side-{side.name}">
          <dt>{year.names.at(side)}</dt>
          <dd>
            <strong>{in_days(corrected)}</strong>
            if corrected == claimed {
              " as claimed"
            } else {
              " ({in_days(claimed)} claimed, {as_change(corrected - claimed)})"
            }
          </dd>
        </div>
      }
      if @gaps > 0 {
        <div><dt>"Neither school"</dt><dd><strong>"{@gaps}"</strong></dd></div>
      }
    </dl>
  </div>
}
