// What the screens share.
import avatar { Avatar }
import icons { Icon }
import router
import widgets/dialog
import widgets/toasts
import ../../share/direction
import ../../src/account
import ./messages { QuotingNotices }
import ./sign_in { SignInAgain }

// Goes around every screen.
pub view Layout(children: view()) {
  <title>"Still True at Breakfast"</title>
  if Server.session_ended { <SignInAgain/> }

  // An invisible screen keeps its typing and its scroll position.
  <div class.signed-out={Server.session_ended}>children()</div>

  // The last title wins, and the screen's may be private.
  if Server.session_ended { <title>"Sign in again"</title> }
}

// Goes around the screens that a visitor can reach.
pub view VisitorLayout(children: view()) in Layout { <Doorway>children()</Doorway> }

pub view Doorway(children: view()) {
  <div class="doorway">
    <aside class="sky">
      <Icon name={icons.sunrise}/>
      <p class="masthead">"Still True at Breakfast"</p>
      <p>"See which of the homepage’s promises will run out before anyone is back on the desk."</p>
    </aside>
    <main class="flow narrow">children()</main>
  </div>
}

// Goes around the screens that need an account.
pub view Shell(children: view()) in Layout {
  live name = await Server.account.my_name()
  live is_chief = await Server.account.is_chief()

  task live { await Server.follow_changes() }

  <div class="shell">
    <header>
      <a class="brand" href="/" aria-label="Still True at Breakfast">
        <Icon name={icons.sunrise}/><span>"Still True at Breakfast"</span>
      </a>
      <nav>
        <a href="/" aria-current={if is_at("") { "page" }}>
          <Icon name={icons.moon}/>"Board"
        </a>
        <a href="/rota" aria-current={if is_at("rota") { "page" }}>
          <Icon name={icons.calendar_clock}/>"Desk hours"
        </a>
        if @is_chief {
          <a href="/review" aria-current={if is_at("review") { "page" }}>
            <Icon name={icons.chart_column}/>"Stale hours"
          </a>
          <a href="/slots" aria-current={if is_at("slots") { "page" }}>
            <Icon name={icons.layout_grid}/>"Slots"
          </a>
          <a href="/people" aria-current={if is_at("people") { "page" }}>
            <Icon name={icons.users}/>"People"
          </a>
        }
      </nav>
      <div class="row">
        <a class="account-link" href="/account" aria-label="Your account">
          <Avatar name={@name}/>
          <span class="account-name wide-only"><Name text={@name}/></span>
        </a>
        <button class="ghost small" on.click={Server.sign_out("/")}>"Sign out"</button>
      </div>
    </header>
    <main class="flow"><QuotingNotices status={true}/><QuotingNotices/>children()</main>
  </div>
  <dialog.ConfirmDialog/>
  <toasts.ToastList/>
}

fn is_at(section: Str) -> Bool { (router.segments().first() else "") == section }

// A person's name or a slot's. It runs its own way, and leaves the text around it in order.
pub view Name(text: Str) { <bdi>{direction.contained(text)}</bdi> }

// An input and its label. If what's typed is refused, Stet puts the reason after the label, inside
// the div.
pub view Field(label: Str, ...input) {<div><label>{label} <input .../></label></div>}
