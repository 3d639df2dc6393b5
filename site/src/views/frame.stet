// The bar along the top of every screen.
import icons { Icon }
import router
import widgets/dialog
import widgets/toasts
import widgets/tooltips
import ../office

pub view Frame(children: view()) {
  <div class="shell">
    <header>
      <a class="brand" href="/">
        <svg viewBox="0 0 24 24" width="24" height="24" aria-hidden="true">
          <rect class="side-first" x="1" y="4" width="13" height="7" rx="2"/>
          <rect class="side-second" x="10" y="13" width="13" height="7" rx="2"/>
        </svg>
        "Whose Pupil, Which Days"
      </a>
      <nav aria-label="Screens">
        <a href="/" aria-current={if is_at("") { "page" }}>
          <Icon name={icons.arrow_right_left}/>"Cases" <Count count={office.open_count}/>
        </a>
        <a href="/unconfirmed" aria-current={if is_at("unconfirmed") { "page" }}>
          <Icon name={icons.user_round_search}/>
          "Unconfirmed"
          <Count count={office.unconfirmed.size} class="danger"/>
        </a>
        <a href="/funding" aria-current={if is_at("funding") { "page" }}>
          <Icon name={icons.calculator}/>"Funding"
        </a>
        <a href="/files" aria-current={if is_at("files") { "page" }}>
          <Icon name={icons.folder_open}/>"Files"
        </a>
      </nav>
    </header>
    if office.is_unreadable {
      <p class="alert danger" role="alert">
        "Some of what this browser had saved can't be read, so it isn't shown."
      </p>
    }
    children()
    <toasts.ToastList/>
    <tooltips.Tooltips/>
    <dialog.ConfirmDialog/>
  </div>
}

fn is_at(segment: Str) -> Bool { (router.segments().first() else "") == segment }

view Count(count: Int, ...span) {if count > 0 { <span class="badge" ...>"{count}"</span> }}
