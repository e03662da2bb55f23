// The page. Each screen is a view with an address, in one of the files that's imported here.
import calls { CallError }
import router
import site
import ../../src/accepting
import ../../src/account
import ./layout { Layout, Letterhead, Shell }
import ./account_screen
import ./bindings_screen
import ./chooser
import ./new_quote_screen
import ./order_screen
import ./orders_screen
import ./people_screen
import ./presses_screen
import ./quote_screen
import ./quotes_screen
import ./reset_screens
import ./sign_in { SignInForm }

// Only Accept accepts a quote.
claim never uses accepting.accept except [chooser.AcceptForm]

const config = site.Config {}

// Sends each person to the list that they work from.
view Home() at "/" in Shell {
  live is_estimator = await Server.account.is_estimator()

  task move_on {
    router.replace(if @is_estimator { "/orders" } else { "/quotes" })
  }
}

// This takes a screen's place if there's no such address, or if a query that the screen awaits is
// refused.
view ErrorPage(error: CallError) at else in Layout {
  // If a session has just ended, the layout is already offering a sign-in.
  if error.kind is :signed_out and not Server.session_ended {
    <Letterhead><SignInForm/></Letterhead>
  } else {
    <div class="empty">
      <h1>{error.message}</h1>
      <a class="button" href="/">"Back to the start"</a>
    </div>
  }
}
