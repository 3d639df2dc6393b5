// Where the two schools' files are loaded.
import widgets/dialog
import ./download { DownloadButton, save_csv }
import ./folder_card { FolderCard }
import ./frame { Frame }
import ../office
import ../rules/records { Records }
import ../rules/sides { Side }
import ../rules/wording
import ../sample/sample

view FilesScreen() at "/files" in Frame {
  <title>"The schools' files"</title>
  <main class="flow">
    <header>
      <hgroup>
        <h1>"The schools' files"</h1>
        <p>
          "Each school has a roll, a calendar and attendance marks. They stay in this browser, and are sent nowhere."
        </p>
      </hgroup>
      <div class="row">
        <button class="ghost" on.click={start_over(sample.load())}>"Restore the sample"</button>
        <button on.click={start_over(Records.empty())}>"Start afresh"</button>
      </div>
    </header>
    match office.progress {
      :blocked(obstacle) => <p class="alert" role="status">
        {wording.obstacle(obstacle, office.loaded)}
      </p>
      :compared(compared) => <p class="alert success" role="status">
        <span>
          "{compared.cases.size.with_noun("pupil", "pupils")} compared. "
          <a href="/">"{office.open_count.with_noun("case", "cases")} to settle"</a>
        </span>
      </p>
    }
    <div class="columns" key={@fresh_starts}>
      for side in Side.all {
        <FolderCard side={side} folder={office.loaded.folders.at(side)}/>
      }
    </div>
    <Formats/>
  </main>
}

// Counting these clears the cards' messages about files that are now gone.
var fresh_starts = 0

action start_over(files: Records) {
  skip if running

  is_confirmed = await dialog.confirm(
    "Erase these files and decisions?",
    detail: "Every closed day, settlement, explanation and filed return goes too, and this can't be undone.",
    accept: "Erase",
    is_destructive: true,
  )
  if not is_confirmed { return }
  office.start_over(files)
  @fresh_starts += 1
}

view Formats() {
  <section>
    <h2>"What the files hold"</h2>
    <p class="muted">
      "Each is a CSV file with a row of headings, and dates written like 2026-10-09. A newer roll or calendar takes the place of the one before, and marks add up."
    </p>
    <div class="columns">
      <Format
        title="Roll"
        headings="id, name, born, from, to, share, note"
        example={sample.roll_file}
      >
        "A row for each enrollment. Leave “to” blank for a child who's still there, and “share” blank for full time."
      </Format>
      <Format
        title="Calendar"
        headings="kind, from, to, name, weekdays"
        example={sample.calendar_file}
      >
        "A row for each term and each holiday. A term needs both dates, and runs Monday to Friday unless it lists its own weekdays."
      </Format>
      <Format title="Attendance" headings="id, date, mark" example={sample.marks_file}>
        "A row for each pupil and day. A mark is present, late, absent or excused, or its first letter. A file replaces a mark only where it has a row for that id and date."
      </Format>
    </div>
  </section>
}

view Format(title: Str, headings: Str, example: fn(Side) -> Text, children: view()) {
  <div class="stack format">
    <h3>{title}</h3>
    <code>{headings}</code>
    <p>children()</p>
    <div class="row">
      for side in Side.all {
        <DownloadButton
          class="small ghost"
          aria-label="Download {sample.names.at(side)}'s sample {title.lower_ascii()}"
          on.click={save_csv("{sample.names.at(side)} {title.lower_ascii()}.csv", example(side))}
        >
          {sample.names.at(side)}
        </DownloadButton>
      }
    </div>
  </div>
}
