// What goes around the screens.
import avatar { Avatar }
import icons { Icon }
import router
import widgets/dialog
import widgets/toasts
import widgets/tooltips
import ../../src/account
import ../../src/review
import ./sign_in { SignInAgain }

// Goes around every screen.
pub view Layout(children: view()) {
  <title>"When They Travel"</title>
  if Server.session_ended { <SignInAgain/> }

  // An invisible screen keeps its typing and its scroll position.
  <div class.signed-out={Server.session_ended}>children()</div>
  <dialog.ConfirmDialog/>
  <toasts.ToastList/>
  <tooltips.Tooltips/>

  // The last title wins, and the screen's may be private.
  if Server.session_ended { <title>"Sign in again"</title> }
}

// Goes around the screens that need no account.
pub view PlainLayout(children: view()) in Layout {
  <main class="flow narrow">children()</main>
}

// Goes around the screens that need an account.
pub view Shell(children: view()) in Layout {
  live me = await Server.account.me()

  task live { await Server.follow_changes() }

  <div class="shell side">
    <header>
      <a class="brand" href="/"><Icon name={icons.plane_takeoff}/>"When They Travel"</a>
      <nav>
        if @me.role is :manager {
          <NavLink section=""><Icon name={icons.chart_column}/>"Team"</NavLink>
          <ReviewLink/>
        } else {
          <NavLink section=""><Icon name={icons.wallet}/>"Earnings"</NavLink>
        }
        <NavLink section="bookings"><Icon name={icons.luggage}/>"Bookings"</NavLink>
        <NavLink section="statements"><Icon name={icons.receipt_text}/>"Statements"</NavLink>
        <NavLink section="plan"><Icon name={icons.layers}/>"Plan"</NavLink>
        if @me.role is :manager {
          <NavLink section="people"><Icon name={icons.users}/>"People"</NavLink>
        }
      </nav>
      <div class="row whoami">
        <a href="/account" aria-label="Your account">
          <Avatar name={@me.name}/>
          <span class="wide-only">{@me.name}<small>{@me.role.label}</small></span>
        </a>
        <button
          class="ghost icon"
          aria-label="Sign out"
          data-tip="Sign out"
          on.click={Server.sign_out("/")}
        >
          <Icon name={icons.log_out}/>
        </button>
      </div>
    </header>
    <main class="flow">children()</main>
  </div>
}

view ReviewLink() {
  live count = Server.review.count()

  <NavLink section="review">
    <Icon name={icons.inbox}/>
    "Review"
    if @count is some(waiting) and waiting > 0 {
      <span class="badge primary count">"{waiting}"</span>
    }
  </NavLink>
}

view NavLink(section: Str, children: view()) {
  live first = router.segments().first() else ""

  // An adviser's screen and a month's are reached from the first screen.
  live is_current = section == if @first is "advisers" | "months" { "" } else { @first }

  // A hole in an address can't be empty.
  address: Href = if section.is_empty() { "/" } else { "/{section}" }

  <a href={address} aria-current={if @is_current { "page" }}>
    children()
  </a>
}
