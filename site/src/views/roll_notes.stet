import ../rules/pupil { Pupil }
import ../rules/year { Year }

// What the offices wrote on their rolls, which is often the best lead there is.
pub view RollNotes(pupil: Pupil, year: Year) {
  for at, (side, note) in pupil.notes() key at {
    <p class="roll-note muted">"{year.names.at(side)}'s roll says: " <q>{note}</q></p>
  }
}
