// Each school's corrected day count, and how it was reached.
import ./download { DownloadButton, save_csv }
import ./frame { Frame }
import ./not_ready { NotReady }
import ./pupil_table { PupilTable }
import ./returns_section { Returns }
import ./year_chart { YearChart }
import ../files/reports
import ../office
import ../rules/comparison { Comparison }
import ../rules/funding { Totals, as_change, in_days }
import ../rules/sides { Side }
import ../rules/tally
import ../rules/wording
import ../rules/year { Year }

view FundingScreen() at "/funding" in Frame {
  <title>"Days for funding"</title>
  match office.progress {
    :compared(compared) => <Report compared={compared}/>
    :blocked(obstacle) => <NotReady obstacle={obstacle}><Returns/></NotReady>
  }
}

view Report(compared: Comparison) {
  live lines = funding.lines(compared.cases, compared.year, office.settled)

  <main class="flow">
    <header>
      <hgroup>
        <h1>"Days for funding"</h1>
        <p>"A day is one pupil, enrolled full time, on one of that school's own school days."</p>
      </hgroup>
      <div class="row">
        <DownloadButton
          on.click={save_csv("settled-dates.csv", reports.settled_dates(compared, office.settled))}
        >
          "Settled dates"
        </DownloadButton>
        <DownloadButton
          class="primary"
          on.click={save_csv("day-counts.csv", reports.day_counts(@lines, compared.year))}
        >
          "Day counts"
        </DownloadButton>
      </div>
    </header>
    if office.open_count > 0 {
      <p class="alert warning">
        <span>
          "These counts aren't final. Days are held back for {office.open_count.with_noun("open case", "open cases")}. "
          <a href="/">"Go on settling"</a>
        </span>
      </p>
    }
    <div class="columns">
      for side in Side.all {
        <Account side={side} totals={funding.totals(@lines, side)} year={compared.year}/>
      }
    </div>
    <Returns/>
    <section>
      <h2>"Day by day"</h2>
      <YearChart
        tallies={tally.by_day(compared.cases, compared.year, office.settled)}
        year={compared.year}
      />
    </section>
    <section>
      <h2>"Pupil by pupil"</h2>
      <PupilTable lines={@lines} year={compared.year}/>
    </section>
  </main>
}

view Account(side: Side, totals: Totals, year: Year) {
  <div class="card account side-{side.name}">
    <h2>{year.names.at(side)}</h2>
    <p class="muted">{wording.calendar_summary(year.calendars.at(side))}</p>
    <dl>
      <div><dt>"Claimed on the roll"</dt><dd>{in_days(totals.claimed)}</dd></div>
      <div><dt>"Changed by settlements"</dt><dd>{as_change(totals.change)}</dd></div>
      <div><dt>"Held back for open cases"</dt><dd>{as_change(-totals.held)}</dd></div>
      <div class="total"><dt>"Corrected days"</dt><dd>{in_days(totals.corrected)}</dd></div>
      if totals.projected != totals.corrected {
        <div class="muted">
          <dt>"Likely final count, going by attendance"</dt><dd>{in_days(totals.projected)}</dd>
        </div>
      }
    </dl>
  </div>
}
