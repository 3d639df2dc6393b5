// Who was missing before the last change to a school's files or closed days. The records may no
// longer show it, so this is saved.
import json { Json }
import ./days { Day }
import ./pupil { Pupil }
import ./sides { Side }

// Each of a pupil's records has its own, so that it lasts however they're paired or parted.
pub data Listing {
  side: Side,
  // The child's key on that school's roll.
  key: Text,
  // Their last attendance at that school.
  last_seen: Day?,
}

pub Listing is Json

pub fn Listing.is_of(self, pupil: Pupil) -> Bool {
  pupil.records.at(@side) is some(child) and child.has_had(@key)
}

// The pupil was listed, and neither school's marks have them present on a later day.
pub fn is_still_missing(pupil: Pupil, listed: [Listing]) -> Bool {
  claim result == is_unseen_since_listed(pupil, listed)

  listed.any(
    it => it.is_of(pupil) and not Side.all.any(side => {
      pupil.present.at(side)
        .any(day => it.last_seen is none or it.last_seen is some(known) and known < day)
    })
  )
}

pub spec fn is_unseen_since_listed(pupil: Pupil, listed: [Listing]) -> Bool {
  any it in listed {
    it.is_of(pupil) and every side: Side {
      every day in pupil.present.at(side) { it.last_seen is some(known) and day <= known }
    }
  }
}

// The last day that a school had the pupil, by its marks or by those that no longer count.
pub fn last_day_at(side: Side, pupil: Pupil, listed: [Listing]) -> Day? {
  claim is_last_day(result, side, pupil, listed)

  kept =
    listed.filter_map(it => if it.side == side and it.is_of(pupil) { it.last_seen } else { none })
  (kept + pupil.present.at(side)).max()
}

pub spec fn was_at(side: Side, day: Day, pupil: Pupil, listed: [Listing]) -> Bool {
  pupil.present.at(side).has(day)
    or any it in listed { it.side == side and it.is_of(pupil) and it.last_seen == day }
}

spec fn is_last_day(last: Day?, side: Side, pupil: Pupil, listed: [Listing]) -> Bool {
  (if last is some(day) { was_at(side, day, pupil, listed) }) and every day: Day {
    if was_at(side, day, pupil, listed) { last is some(known) and day <= known }
  }
}

// A listing for each record of each missing pupil, and for nobody else.
pub fn renewed(earlier: [Listing], missing: [Pupil]) -> List<Listing> {
  claim covers(result, missing, earlier)
  claim every it in result {
    any pupil in missing {
      it.is_of(pupil) and is_last_day(it.last_seen, it.side, pupil, earlier)
    }
  }

  missing.flat_map(pupil => Side.all.filter_map(side => {
    child = try pupil.records.at(side)
    Listing { side, key: child.key, last_seen: last_day_at(side, pupil, earlier) }
  }))
}

pub spec fn covers(listed: [Listing], missing: [Pupil], earlier: [Listing]) -> Bool {
  every pupil in missing {
    every side: Side {
      if pupil.records.at(side) is some(child) {
        any it in listed {
          it.side == side
            and it.key == child.key
            and is_last_day(it.last_seen, side, pupil, earlier)
        }
      }
    }
  }
}
