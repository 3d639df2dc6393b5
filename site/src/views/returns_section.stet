// The returns that have been filed, and the form for the next one.
import time
import ./return_lines { ReturnLines, SchoolTotals }
import ./return_screen { ReturnButtons, signature }
import ../office
import ../rules/returns { Return, Statement }
import ../rules/wording

type Preview = no_date | refused(why: Text) | ready(Statement)

// These last while the clerk goes to settle a case.
var count_date: time.Date? = none
var filed_by = ""

pub view Returns() {
  <section class="returns">
    <h2>"Returns"</h2>
    if office.filed.is_empty() {
      <p class="muted">"None has been filed yet."</p>
    } else {
      <ol class="list filed">
        for at, it in office.filed key at { <Filed number={at + 1} filed={it}/> }
      </ol>
    }
    <NextReturn/>
  </section>
}

view Filed(number: Int, filed: Return) {
  <li>
    <div class="about">
      <a href="/funding/{number}">"Return {number}"</a>
      <span>{wording.period(filed.statement.period)}</span>
      <small class="muted">{signature(filed)}</small>
    </div>
    <SchoolTotals statement={filed.statement}/>
    <ReturnButtons number={number} filed={filed}/>
  </li>
}

fn next_return() -> Preview {
  date = @count_date else return :no_date
  statement = office.draw_up(date.day_number()) catch refusal {
    return :refused(wording.refusal(refusal, office.loaded))
  }

  :ready(statement)
}

view NextReturn() {
  live shown = next_return()

  // What was wrong when the button was last pressed.
  var mistake: Text? = none
  var last_filed: Int? = none
  live problem = if @shown is :refused(why) { some(why) } else { @mistake }

  fn file() {
    date = @count_date else {
      @mistake = "A return needs a count date."
      return
    }

    office.file_return(date.day_number(), @filed_by) catch refusal {
      @mistake = wording.refusal(refusal, office.loaded)
      return
    }

    (@count_date, @mistake, @last_filed) = (none, none, office.filed.size)
  }

  <div class="card stack next">
    <h3>"The next return"</h3>
    <form on.submit={file()} on.input={@mistake = none}>
      <label>"Count date" <input type="date" value={edit @count_date}/></label>
      <label>"Your name" <input autocomplete="name" value={edit @filed_by}/></label>
      <button>"File the return"</button>
    </form>
    if @problem is some(problem) { <p class="alert danger" role="alert">{problem}</p> }
    match @shown {
      :no_date => <p class="muted" role="status">
        if @last_filed == office.filed.size { "Return {office.filed.size} was filed. " }
        "Give a count date to see the next return before you file it."
      </p>
      :refused(_) => {}
      :ready(statement) => {
        <div class="summary">
          <div class="about">
            <strong>{wording.period(statement.period)}</strong>
            <HeldBack/>
          </div>
          <SchoolTotals statement={statement}/>
        </div>
        <ReturnLines statement={statement}/>
      }
    }
  </div>
}

view HeldBack() {
  if office.progress is :compared(compared) {
    count = returns.held_back(compared, office.settled)
    if count == 0 {
      <span class="held muted">"No pupils are held back."</span>
    } else {
      <span class="held warning">
        "{count.with_noun("pupil is", "pupils are")} held back. The first return after they're settled makes up the difference."
      </span>
    }
  }
}
