// The order in which the clerk is shown the work.
import ./cases { Case, Finding }
import ./comparison { Comparison, Match }
import ./settlements { Settlements, Standing }
import ./stays { Stay }
import ./year { Year }

pub table Group | title: Str {
  open          | "To settle"
  settled       | "Settled"
  agreed        | "Nothing to settle"
}

// `stays` are the settled ones, or else those on the rolls.
pub data Item {
  key key: Text,
  name: Text,
  group: Group,
  finding: Finding,
  detail: Text,
  stays: List<Stay>,
}

// Pupils who simply stayed at one school are left out, and two children who may be one are
// listed once, as a question.
pub fn items(compared: Comparison, decided: Settlements) -> List<Item> {
  // No pupil is held back unless the clerk is shown their case, or the question about them.
  claim every case in compared.cases {
    if case.finding != :possible_match
        and settlements.standing(case, compared.year, decided).is_open() {
      any item in result { item.key == case.pupil.key and item.group == :open }
    }
  }

  claim every found in compared.matches {
    any item in result { item.key == found.together.pupil.key and item.group == :open }
  }

  listed = compared.cases.filter_map(case => item_for(case, compared.year, decided))
  (listed + compared.matches.map(item_to_ask)).sorted_by(item => Int(item.group))
}

fn item_to_ask(found: Match) -> Item {
  Item {
    key: found.together.pupil.key,
    name: found.names(" / "),
    group: :open,
    finding: :possible_match,
    detail: Finding.possible_match.label,
    stays: found.together.pupil.recorded,
  }
}

fn item_for(case: Case, year: Year, decided: Settlements) -> Item? {
  if case.finding == :possible_match { return none }
  standing = settlements.standing(case, year, decided)
  if standing is :agreed(_) and case.finding == :ordinary { return none }
  Item {
    key: case.pupil.key,
    name: case.pupil.name,
    group: if standing.is_open() {
      :open
    } else if standing is :settled(_) {
      :settled
    } else {
      :agreed
    },
    finding: case.finding,
    detail: detail(case, standing, year),
    stays: standing.plan()?.stays else case.pupil.recorded,
  }
}

fn detail(case: Case, standing: Standing, year: Year) -> Text {
  if standing is not :outdated(_) { return finding_detail(case, year) }
  if not case.finding.needs_settling { return "Records changed" }
  "Records changed · {finding_detail(case, year)}"
}

fn finding_detail(case: Case, year: Year) -> Text {
  count = match case.finding {
    :double_claim | :overshared => cases.double_days(case.pupil.recorded, year).size
    :gap => stays.gap_days(case.pupil.recorded, year.calendars).size
    else => return case.finding.label
  }

  "{case.finding.label} · {count.with_noun("day", "days")}"
}

// The open item after this one, going round to the top if there's none below.
pub fn next_open(list: [Item], key: Str) -> Text? {
  at = list.find_where(item => item.key == key) else 0
  (try (list[at..] + list[..at]).first_where(item => item.group == :open and item.key != key)).key
}
