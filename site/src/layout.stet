// What the screens share.
import avatar { Avatar }
import icons { Icon }
import router
import widgets/dialog
import widgets/toasts
import widgets/tooltips
import ../../src/account
import ../../src/ratings
import ./sign_in { SignInAgain }

// Goes around every screen.
pub view Layout(children: view()) {
  <title>"Too Soon for Fish Soup"</title>
  if Server.session_ended { <SignInAgain/> }

  // An invisible screen keeps its typing and its scroll position.
  <div class.signed-out={Server.session_ended}>children()</div>

  // The last title wins, and the screen's may be private.
  if Server.session_ended { <title>"Sign in again"</title> }
}

// Goes around the screens that a visitor may see.
pub view VisitorLayout(children: view()) in Layout { <Gangway>children()</Gangway> }

// The app's name, over a form for getting in.
pub view Gangway(children: view()) {
  <main class="flow gangway">
    <header class="banner">
      <hgroup>
        <p class="app-name">"Too Soon for Fish Soup"</p>
        <p>"Rate your dinner, and teach the cook when you'd be glad to see it again."</p>
      </hgroup>
    </header>
    children()
  </main>
}

// Goes around the screens that need an account.
pub view Shell(children: view()) in Layout {
  live name = await Server.account.my_name()
  live is_cook = await Server.account.is_cook()
  live unrated = await Server.ratings.waiting()

  task live { await Server.follow_changes() }

  <div class="shell">
    <header>
      <a class="brand" href="/"><Icon name={icons.soup}/><span>"Too Soon for Fish Soup"</span></a>
      <nav>
        <NavLink section=""><Icon name={icons.cooking_pot}/>"Tonight"</NavLink>
        <NavLink section="plan"><Icon name={icons.calendar_days}/>"Plan"</NavLink>
        <NavLink section="rate">
          <span class="counted">
            <Icon name={icons.star}/>
            if not @unrated.is_empty() { <span class="count">"{@unrated.size}"</span> }
          </span>
          "Rate"
        </NavLink>
        <NavLink section="dinners"><Icon name={icons.notebook_text}/>"Dinners"</NavLink>
        <NavLink section="dishes"><Icon name={icons.fish}/>"Dishes"</NavLink>
        if @is_cook {
          <NavLink section="people"><Icon name={icons.users}/>"People"</NavLink>
        }
      </nav>
      <a class="row account-link" href="/account" aria-label="Your account">
        <Avatar name={@name}/>
        <span class="wide-only">{@name}</span>
      </a>
    </header>
    <main class="flow">children()</main>
  </div>
  <dialog.ConfirmDialog/>
  <toasts.ToastList/>
  <tooltips.Tooltips/>
}

view NavLink(section: Str, children: view()) {
  live is_current = (router.segments().first() else "") == section

  <a
    href={if section.is_empty() { "/" } else { "/{section}" }}
    aria-current={if @is_current { "page" }}
  >
    children()
  </a>
}

// An input and its label. If what's typed is refused, Stet puts the reason after the label, inside
// the div.
pub view Field(label: Str, ...input) {<div><label>{label} <input .../></label></div>}
