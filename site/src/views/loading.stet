// Takes one file from the clerk's hands into a school's folder.
import widgets/dialog
import ../files/reading
import ../files/sheet { Unreadable }
import ../office
import ../rules/cautions
import ../rules/records { Contents }
import ../rules/sides { Side }
import ../rules/wording

// A file that's refused fails with Unreadable, and one that the clerk cancels is just passed over.
pub fn load_file(side: Side, file: File) {
  text = await Files.read_text(file)
    else fail Unreadable { message: "It isn't UTF-8 text. Save it as “CSV UTF-8”." }
  contents = reading.read(text)
  {
    office.loaded.folders.at(side).check_fits(contents, office.covered)
    if await is_meant(side, contents) { office.load(side, contents) }
  } catch refusal {
    fail Unreadable { message: wording.cannot_load(refusal, office.covered) }
  }
}

fn is_meant(side: Side, contents: Contents) -> Bool {
  hidden = office.hidden_by(side, contents)
  caution = cautions.about(contents, office.loaded.folders.at(side).roll, hidden) else return true
  await dialog.confirm(caution.title, detail: caution.detail, accept: "Load it")
}
