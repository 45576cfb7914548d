// The page. Each screen is a view with an address. To add one, write it in a file of its own and
// import that file here.
import calls { CallError }
import site
import ./layout { Doorway, Layout }
import ./account_screen
import ./board_screen
import ./history_screen
import ./people_screen
import ./reset_screens
import ./review_screen
import ./rota_screen
import ./sign_in { SignInForm }
import ./slots_screen

// The first screen depends on who is signed in, so nothing is drawn ahead of time.
const config = site.Config { render: :in_browser }

// This takes a screen's place if there's no such address, or if a query that the screen awaits is
// refused.
view ErrorPage(error: CallError) at else in Layout {
  // If a session has just ended, the layout is already offering a sign-in.
  if error.kind is :signed_out and not Server.session_ended {
    <Doorway><SignInForm/></Doorway>
  } else {
    <div class="stack dead-end">
      <h1>{error.message}</h1>
      <a href="/">"Go to the board"</a>
    </div>
  }
}
