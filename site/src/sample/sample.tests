import ../rules/comparison

test "the sample has a case of every kind" {
  found = comparison.compare(load().schools(), [])
  listed = found.cases
    .filter(it => it.finding != :ordinary)
    .map(it => "{it.pupil.name}: {it.finding.name}")
  expect listed == [
    "Amara Okafor: double_claim",
    "Dev Raman: double_claim",
    "José Núñez: double_claim",
    "Lena Fischer: double_claim",
    "Theo Baptiste: overshared",
    "Mei Tanaka: gap",
    "Omar Haddad: gap",
    "Ruby Castellano: no_show",
    "Noor Siddiqui: wrong_dates",
    "Wren Adeyemi: wrong_dates",
    "Eli Sandoval: possible_match",
    "Ezra Sandoval: possible_match",
    "Kate Byrne: possible_match",
    "Katherine Byrne: possible_match",
    "Hugo Lindqvist: clean_transfer",
    "Priya Nair: shared",
  ]
  expect found.matches.map(it => it.question.children.second.name)
    == ["Kate Byrne", "Ezra Sandoval"]
}

test "a mark on a holiday doesn't show that a child was seen" {
  var files = load()
  stray = "{marks_file(:second)}Q2224,2026-11-26,present\n"
  files.folders.second.load(reading.read(stray))
  ruby = comparison.compare(files.schools(), []).cases
      .first_where(it => it.pupil.ids().has("Q2224"))
    else panic("she's on the roll")
  expect ruby.pupil.name == "Ruby Castellano" and ruby.pupil.present.second.is_empty()
}
