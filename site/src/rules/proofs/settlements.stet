// What's proved of settlements across several calls.
part of settlements

// A double claim or a gap is funded at neither school until the clerk has settled those very rolls.
pub proof fn faults_are_held_back(case: Case, year: Year, settlements: Settlements) {
  require cases.has_fault(case.pupil.recorded, year)
  require case.finding == :possible_match or case == Case.of(case.pupil, year)

  claim standing(case, year, settlements).is_open()
    or settlements.get(case.pupil.key) is some(it)
      and standing(case, year, settlements) == :settled(it)
      and it.recorded == case.pupil.recorded
}

// The pupil's settlement under this key is found, or else one that was made for them after it.
spec fn finds(pupil: Pupil, side: Side, key: Str, settlements: Settlements) -> Bool {
  settlements.position(key) is some(made) and any at in made..settlements.size {
    is_known_by(settlements.key_at(at), pupil, side)
      and latest(pupil, settlements).has(settlements.value_at(at))
  }
}

// A child's settlement is found however they've been renamed, paired or parted since, unless the
// clerk has split the pair that it was made for. `newer_roll.updated` keeps the keys that they've
// had.
pub proof fn follows_the_child(
  settled: Both<Child?>,
  records: Both<Child?>,
  side: Side,
  schools: Both<School>,
  year: Year,
  answers: [Answer],
  settlements: Settlements,
) {
  require settled.at(side) is some(then) and records.at(side) is some(now) and now.has_had(then.key)
  require settled.at(side.other()) is none or pairing.are_one(pairing.keys_of(settled), answers)

  spec found = Pupil.of(records, schools, year, answers)

  require Pupil.of(records, schools, year, answers) returns _
  require latest(found, settlements) returns _

  spec key = pupil.key_for(pairing.keys_of(settled))
  claim if settlements.has(key) { finds(found, side, key, settlements) }

  prove is_known_by(key, found, side)
  prove found.schools().has(side)
}

// Settling or reopening one pupil changes nothing for another, who isn't known by their key.
pub proof fn leaves_others_alone(
  key: Str,
  other: Case,
  year: Year,
  before: Settlements,
  after: Settlements,
) {
  require differ_only_at(key, before, after)
  require every side: Side { not is_known_by(key, other.pupil, side) }

  require standing(other, year, before) returns _, standing(other, year, after) returns _

  require every side: Side {
    last_position(other.pupil, side, before) returns _
      and last_position(other.pupil, side, after) returns _
  }

  claim standing(other, year, after) == standing(other, year, before)

  same_last(key, other.pupil, :first, before, after)
  same_last(key, other.pupil, :second, before, after)
  prove identical(latest(other.pupil, after), latest(other.pupil, before))
}

proof fn same_last(key: Str, pupil: Pupil, side: Side, before: Settlements, after: Settlements) {
  require differ_only_at(key, before, after), not is_known_by(key, pupil, side)
  require last_position(pupil, side, before) returns _, last_position(pupil, side, after) returns _

  claim identical(last_for(pupil, side, after), last_for(pupil, side, before))
}
