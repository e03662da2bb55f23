// What the screens share.
import avatar { Avatar }
import icons { Icon }
import router
import widgets/dialog
import ../../src/account
import ../../src/order_list
import ./second_press { ignore_second_presses }
import ./sign_in { SignInAgain }

// Goes around every screen.
pub view Layout(children: view()) {
  <title>"The Nearby Cheaper Booklet"</title>
  if Server.session_ended { <SignInAgain/> }

  // An invisible screen keeps its typing and its scroll position.
  <div class.signed-out={Server.session_ended} on.mount={ignore_second_presses()}>children()</div>
  <dialog.ConfirmDialog/>

  // The last title wins, and the screen's may be private.
  if Server.session_ended { <title>"Sign in again"</title> }
}

// Goes around the screens that a visitor can reach.
pub view Entrance(children: view()) in Layout { <Letterhead>children()</Letterhead> }

pub view Letterhead(children: view()) {
  <main class="flow narrow letterhead">
    <a class="brand" href="/"><Inks/>"The Nearby Cheaper Booklet"</a>
    children()
  </main>
}

// Goes around the screens that need an account.
pub view Shell(children: view()) in Layout {
  live name = await Server.account.my_name()
  live is_estimator = await Server.account.is_estimator()

  task live { await Server.follow_changes() }

  <div class="shell">
    <header>
      <a class="brand" href="/"><Inks/>"Nearby Cheaper Booklet"</a>
      <nav>
        <SectionLink section="quotes">
          <Icon name={icons.book_open}/>"My quotes"
        </SectionLink>
        if @is_estimator { <EstimatorLinks/> }
      </nav>
      <div class="row">
        <a href="/account" aria-label="Your account" title={@name}><Avatar name={@name}/></a>
        <button class="ghost" aria-label="Sign out" on.click={Server.sign_out("/")}>
          <Icon name={icons.log_out}/>
          <span class="wide-only">"Sign out"</span>
        </button>
      </div>
    </header>
    <main class="flow">children()</main>
  </div>
}

view EstimatorLinks() {
  live waiting = Server.order_list.waiting_count()

  <SectionLink section="orders">
    <Icon name={icons.inbox}/>
    <span>
      "Orders"
      if @waiting is some(count) and count > 0 { " " <span class="count">{count}</span> }
    </span>
  </SectionLink>
  <SectionLink section="presses"><Icon name={icons.printer}/>"Presses"</SectionLink>
  <SectionLink section="bindings"><Icon name={icons.notebook}/>"Bindings"</SectionLink>
  <SectionLink section="people"><Icon name={icons.users}/>"People"</SectionLink>
}

view SectionLink(section: Str, children: view()) {
  live is_current = router.segments().first() == section

  <a href="/{section}" aria-current={if @is_current { "page" }}>
    children()
  </a>
}

view Inks() {
  <svg class="inks" viewBox="0 0 32 32" aria-hidden="true">
    <circle cx="16" cy="11" r="9" fill="#ffd400"/>
    <circle cx="10.5" cy="20.5" r="9" fill="#00a6e0"/>
    <circle cx="21.5" cy="20.5" r="9" fill="#e5177b"/>
  </svg>
}

// An input and its label. If what's typed is refused, Stet puts the reason after the label, inside
// the div.
pub view Field(label: Str, ...input) {<div><label>{label} <input .../></label></div>}
