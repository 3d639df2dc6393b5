// Asks whether two children are one, and lets the clerk take a pairing back.
import icons { Icon }
import router
import widgets/toasts
import ../office
import ../rules/comparison { Match }
import ../rules/days
import ../rules/pupil { Pupil }
import ../rules/sides { Both, Side }
import ../rules/year { Year }
import ../timeline/timeline { Timeline }

// Goes on to the case whose key is `next`, and offers to come back to the one at `here`.
action give_answer(keys: Both<Text>, is_same: Bool, here: Text, next: Text) {
  restart if running

  earlier = office.answers.first_where(it => it.keys == keys)?.is_same
  office.answer(keys, is_same)
  router.replace("/?pupil={next}")
  if await toasts.show_with_button(
    if is_same { "Paired as one child." } else { "Kept as two children." },
    "Undo",
  ) {
    office.answer(keys, earlier)
    router.push("/?pupil={here}")
  }
}

pub view MatchSheet(found: Match, year: Year, next: Text?) {
  live together = found.together.pupil

  fn choose(is_same: Bool) {
    give_answer(
      found.question.keys(),
      is_same,
      @together.key,
      if is_same { @together.key } else { next else "" },
    )
  }

  <article class="case">
    <header>
      <div class="title"><h1>{found.names(" and ")}</h1></div>
      <p class="story"><strong>{found.question.likeness.reason}</strong> " {clue(@together)}"</p>
    </header>
    <div class="columns">
      for side in Side.all {
        child = found.question.children.at(side)
        <div class="card record side-{side.name}">
          <small>{year.names.at(side)}</small>
          <h2>{child.name}</h2>
          <span class="muted">"Born {days.with_year(child.born)} · {child.ids.join(" · ")}"</span>
        </div>
      }
    </div>
    <Timeline case={found.together} year={year}/>
    <footer class="verdict">
      <div>
        <small>"Neither is funded until you say"</small>
        <p>"Are these the same child?"</p>
      </div>
      <button on.click={choose(false)}>"No, two children"</button>
      <button class="primary" on.click={choose(true)}>"Yes, one child"</button>
    </footer>
  </article>
}

fn clue(together: Pupil) -> Text {
  count = together.present.first.count(day => together.present.second.has(day))
  if count == 0 { return "They were never marked present on the same day." }
  "Both were marked present, each at their own school, on {count.with_noun("day", "days")}."
}

pub view PairingButton(pupil: Pupil) {
  live told_apart = office.answers.first_where(answer => {
    not answer.is_same and Side.all.any(side => pupil.records.at(side)?.key == answer.keys.at(side))
  })

  if pupil.records.first is some(first) and pupil.records.second is some(second) {
    <button
      class="ghost small end"
      on.click={give_answer(Both { first: first.key, second: second.key }, false, pupil.key, "")}
    >
      <Icon name={icons.unlink}/>"Not the same child?"
    </button>
  } else if @told_apart is some(answer) {
    <button class="ghost small end" on.click={ask_again(answer.keys)}>
      "Look again at a possible match"
    </button>
  }
}

fn ask_again(keys: Both<Text>) {
  office.answer(keys, none)
  router.replace("/?pupil={pupil.key_for(keys)}")
}
