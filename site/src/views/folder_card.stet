// One school's three files, and the place to load them.
import icons { Icon }
import uploads
import widgets/dialog
import ./closed_days { ClosedDays }
import ../files/reading
import ../files/sheet { Unreadable }
import ../office
import ../rules/checks
import ../rules/closures { CannotClose }
import ../rules/days { Span }
import ../rules/newer_roll
import ../rules/records { Contents, Folder, OmitsDays, OverAYear }
import ../rules/roll { Child }
import ../rules/sides { Side }

pub view FolderCard(side: Side, folder: Folder) {
  var refusals: List<Text> = []

  action load(files: List<File>) {
    queue if running

    @refusals = []
    for file in files {
      await load_file(side, file) catch e {
        @refusals.push("{Files.name(file)} wasn't loaded. {e.message}")
      }
    }
  }

  <div class="card stack folder side-{side.name}">
    <label>
      "Name of the {side.name} school"
      <input value={folder.name} on.change={office.rename(side, value)}/>
    </label>
    <uploads.DropZone class="files" on.files={load(value)}>
      <dl>
        <Slot title="Roll" summary={roll_summary(folder)}/>
        <Slot title="Calendar" summary={calendar_summary(folder)}/>
        <Slot title="Attendance" summary={marks_summary(folder)}/>
      </dl>
      <div class="row">
        <uploads.FileButton
          accept=".csv,.tsv,.txt"
          aria-label="Load files for the {side.name} school"
          on.files={load(value)}
        >
          <Icon name={icons.upload}/>"Load files"
        </uploads.FileButton>
        <small class="muted">"or drop them here, in any order"</small>
      </div>
    </uploads.DropZone>
    if folder.register is not none {
      <button
        class="ghost small remove"
        aria-label="Remove marks for the {side.name} school"
        on.click={remove_marks(side)}
      >
        <Icon name={icons.eraser}/>"Remove marks"
      </button>
    }
    for at, refusal in @refusals key at { <p class="alert danger" role="alert">{refusal}</p> }
    for warning in checks.warnings(folder) { <p class="alert warning">{warning}</p> }
    <ClosedDays side={side} folder={folder}/>
  </div>
}

action remove_marks(side: Side) {
  skip if running

  is_confirmed = await dialog.confirm(
    "Remove all of {office.loaded.folders.at(side).name}'s marks?",
    detail: "The schools can't be compared until it has marks again. What you've decided stays, and so does the unconfirmed list.",
    accept: "Remove",
    is_destructive: true,
  )
  if is_confirmed { office.remove_marks(side) }
}

fn load_file(side: Side, file: File) {
  text = await Files.read_text(file)
    else fail Unreadable { message: "It isn't UTF-8 text. Save it as “CSV UTF-8”." }
  contents = reading.read(text)
  {
    office.loaded.folders.at(side).check_fits(contents, office.covered)
    if await is_meant(side, contents) { office.load(side, contents) }
  } catch e {
    message = match e {
      OverAYear(it) => over_a_year(it.span)
      OmitsDays(it) => leaves_out(it.school_days)
      CannotClose(_) => panic("a file closes no day")
    }

    fail Unreadable { message }
  }
}

const new_year_advice =
  "For a new school year, download the returns and the unconfirmed list, and choose “Start afresh”."

fn over_a_year(marked: Span) -> Text {
  dates = "{days.with_year(marked.from)} to {days.with_year(marked.to)}"
  advice = if office.covered is none {
    "For another school year, choose “Remove marks” first."
  } else {
    new_year_advice
  }

  "This school's marks would run from {dates}, which is more than a year. {advice}"
}

fn leaves_out(school_days: Int) -> Text {
  "It leaves out {school_days} school days, so the next return could take back what's been claimed for them. For a new term, load a calendar that has the earlier terms too. {new_year_advice}"
}

data Caution { title: Text, detail: Text }

// One question covers all that's surprising about a file.
fn is_meant(side: Side, contents: Contents) -> Bool {
  cautions = [
    left_out(side, contents),
    corrected(side, contents),
    hidden(side, contents),
  ].filter_map(it => it)
  first = cautions.first() else return true
  more = cautions[1..].map(it => "\n\n{it.title}:\n{it.detail}").join("")
  await dialog.confirm(first.title, detail: first.detail + more, accept: "Load it")
}

// A roll that leaves children out may well be the other school's.
fn left_out(side: Side, contents: Contents) -> Caution? {
  :roll(children) = contents else return none
  earlier = roll.enrolled(office.loaded.folders.at(side).roll)
  count = newer_roll.left_out(earlier, children).size
  if count == 0 { return none }
  Caution {
    title: "This roll leaves out {count.with_noun("child", "children")}",
    detail: "The page will go on following them, and list any whom neither school is marking present. If this is a different school, cancel and choose “Start afresh”.",
  }
}

// The files can't tell a correction from a newcomer who has been given a leaver's id.
fn corrected(side: Side, contents: Contents) -> Caution? {
  :roll(children) = contents else return none
  changes = newer_roll.corrections(office.loaded.folders.at(side).roll, children)
    .map(((before, after)) => "{identity(before)} becomes {identity(after)}.")
  if changes.is_empty() { return none }
  Caution {
    title: "This roll changes the name or birth date of {changes.size.with_noun("child", "children")}",
    detail: "{changes.join("\n")}\nIf any is a different child, cancel, and give them an id of their own in the roll and the marks.",
  }
}

fn identity(child: Child) -> Text { "{child.name} ({days.with_year(child.born)})" }

fn hidden(side: Side, contents: Contents) -> Caution? {
  names = office.hidden_by(side, contents).map(it => it.pupil.name)
  if names.is_empty() { return none }
  Caution {
    title: "This file doesn't show that {names.size.with_noun("child is", "children are")} missing",
    detail: "It may be older than what it replaces, or from another year. The counts will follow it, but {checks.first_few(names)} will stay on the unconfirmed list.",
  }
}

view Slot(title: Str, summary: Text?) {
  <div class="slot" class.filled={summary is not none}>
    <dt>
      <Icon name={if summary is none { icons.circle_dashed } else { icons.circle_check }}/>{title}
    </dt>
    <dd>{summary else "Not loaded yet"}</dd>
  </div>
}

fn roll_summary(folder: Folder) -> Text? {
  if folder.roll.is_empty() { return none }
  folder.roll.count(child => not child.is_left_out()).with_noun("pupil", "pupils")
}

fn calendar_summary(folder: Folder) -> Text? {
  calendar = try folder.calendar_in_force()
  "{calendar.school_days(calendar.span()).size.with_noun("school day", "school days")}, {calendar.span().label()}"
}

fn marks_summary(folder: Folder) -> Text? {
  register = try folder.register
  "{register.ids().size.with_noun("id", "ids")} marked, {register.span.label()}"
}
