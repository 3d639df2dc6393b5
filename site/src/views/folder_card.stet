// One school's three files, and the place to load them.
import icons { Icon }
import uploads
import widgets/dialog
import ./closed_days { ClosedDays }
import ./loading
import ../office
import ../rules/checks
import ../rules/records { Folder }
import ../rules/sides { Side }
import ../rules/wording

pub view FolderCard(side: Side, folder: Folder) {
  var refusals: List<Text> = []

  action load(files: List<File>) {
    queue if running

    @refusals = []
    for file in files {
      await loading.load_file(side, file) catch e {
        @refusals.push("{Files.name(file)} wasn't loaded. {e.message}")
      }
    }
  }

  <div class="card stack folder side-{side.name}">
    <label>
      "Name of the {side.name} school"
      <input value={folder.name} on.change={office.rename(side, value)}/>
    </label>
    <uploads.DropZone class="files" on.files={load(value)}>
      <dl>
        <Slot title="Roll" summary={roll_summary(folder)}/>
        <Slot title="Calendar" summary={folder.calendar_in_force().map(wording.calendar_summary)}/>
        <Slot title="Attendance" summary={marks_summary(folder)}/>
      </dl>
      <div class="row">
        <uploads.FileButton
          accept=".csv,.tsv,.txt"
          aria-label="Load files for the {side.name} school"
          on.files={load(value)}
        >
          <Icon name={icons.upload}/>"Load files"
        </uploads.FileButton>
        <small class="muted">"or drop them here, in any order"</small>
      </div>
    </uploads.DropZone>
    if folder.register is not none {
      <button
        class="ghost small remove"
        aria-label="Remove marks for the {side.name} school"
        on.click={remove_marks(side)}
      >
        <Icon name={icons.eraser}/>"Remove marks"
      </button>
    }
    for at, refusal in @refusals key at { <p class="alert danger" role="alert">{refusal}</p> }
    for warning in checks.warnings(folder) { <p class="alert warning">{warning}</p> }
    <ClosedDays side={side} folder={folder}/>
  </div>
}

action remove_marks(side: Side) {
  skip if running

  is_confirmed = await dialog.confirm(
    "Remove all of {office.loaded.folders.at(side).name}'s marks?",
    detail: "The schools can't be compared until it has marks again. What you've decided stays, and so does the unconfirmed list.",
    accept: "Remove",
    is_destructive: true,
  )
  if is_confirmed { office.remove_marks(side) }
}

view Slot(title: Str, summary: Text?) {
  <div class="slot" class.filled={summary is not none}>
    <dt>
      <Icon name={if summary is none { icons.circle_dashed } else { icons.circle_check }}/>{title}
    </dt>
    <dd>{summary else "Not loaded yet"}</dd>
  </div>
}

fn roll_summary(folder: Folder) -> Text? {
  if folder.roll.is_empty() { return none }
  folder.roll.count(child => not child.is_left_out()).with_noun("pupil", "pupils")
}

fn marks_summary(folder: Folder) -> Text? {
  register = try folder.register
  "{register.ids().size.with_noun("id", "ids")} marked, {register.span.label()}"
}
