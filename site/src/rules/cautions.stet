// What the clerk is asked before a file is loaded.
import ./checks
import ./days
import ./departures { Departure }
import ./newer_roll
import ./records { Contents }
import ./roll { Child }

pub data Caution { title: Text, detail: Text }

// One question covers all that's surprising about a file. `earlier` is the school's roll, and
// `hidden` are the listed children whose departure would no longer be shown.
pub fn about(contents: Contents, earlier: [Child], hidden: [Departure]) -> Caution? {
  of_roll: List<Caution?> = if contents is :roll(newer) {
    [about_left_out(earlier, newer), about_corrected(earlier, newer)]
  } else {
    []
  }

  all = (of_roll + [about_hidden(hidden)]).filter_map(it => it)
  first = try all.first()
  more = all[1..].map(it => "\n\n{it.title}:\n{it.detail}").join("")
  Caution { title: first.title, detail: first.detail + more }
}

// A roll that leaves children out may well be the other school's.
fn about_left_out(earlier: [Child], newer: [Child]) -> Caution? {
  count = newer_roll.left_out(roll.enrolled(earlier), newer).size
  if count == 0 { return none }
  Caution {
    title: "This roll leaves out {count.with_noun("child", "children")}",
    detail: "The page will go on following them, and list any whom neither school is marking present. If this is a different school, cancel and choose “Start afresh”.",
  }
}

// The files can't tell a correction from a newcomer who has been given a leaver's id.
fn about_corrected(earlier: [Child], newer: [Child]) -> Caution? {
  changes = newer_roll.corrections(earlier, newer)
    .map(((before, after)) => "{identity(before)} becomes {identity(after)}.")
  if changes.is_empty() { return none }
  Caution {
    title: "This roll changes the name or birth date of {changes.size.with_noun("child", "children")}",
    detail: "{changes.join("\n")}\nIf any is a different child, cancel, and give them an id of their own in the roll and the marks.",
  }
}

fn identity(child: Child) -> Text { "{child.name} ({days.with_year(child.born)})" }

fn about_hidden(hidden: [Departure]) -> Caution? {
  names = hidden.map(it => it.pupil.name)
  if names.is_empty() { return none }
  Caution {
    title: "This file doesn't show that {names.size.with_noun("child is", "children are")} missing",
    detail: "It may be older than what it replaces, or from another year. The counts will follow it, but {checks.first_few(names)} will stay on the unconfirmed list.",
  }
}
