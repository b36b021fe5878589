// The page. Each screen is a view with an address. To add one, write it in a file of its own and
// import that file here.
import calls { CallError }
import icons { Icon }
import messages
import site
import ./layout { Layout }
import ./account_screen
import ./book_screen
import ./counter_screen
import ./kind_screen
import ./my_orders_screen
import ./people_screen
import ./reset_screens
import ./sale_screen
import ./sign_in { Welcome }
import ./storeroom_screen

// The page's settings, which an ordinary app leaves as they are.
const config = site.Config {}

table Say           | text: Literal? {
  joined            | `You've joined`
  wait_to_be_let_in | `The storekeeper will let you in once they know that you're in the association. You can order after that.`
  go_home           | `Go to the first page`
}

Say is translated

// This takes a screen's place if there's no such address, or if a query that the screen awaits is
// refused.
view ErrorPage(error: CallError) at else in Layout {
  // If a session has just ended, the layout is already offering a sign-in.
  if error.kind is :signed_out and not Server.session_ended {
    <Welcome/>
  } else if error.code == "newcomer" {
    <div class="notice-page">
      <Icon name={icons.hourglass}/>
      <h1>{say(:joined)}</h1>
      <p>{say(:wait_to_be_let_in)}</p>
    </div>
  } else {
    <div class="notice-page">
      <h1>{error.message}</h1>
      <a href="/">{say(:go_home)}</a>
    </div>
  }
}
