// What the screens share.
import avatar { Avatar }
import icons { Icon }
import router
import widgets/dialog
import widgets/menus
import widgets/toasts
import widgets/tooltips
import ../../src/account { Profile }
import ../../src/drafts
import ../../src/stays
import ./sign_in { SignInAgain }

// Goes around every screen.
pub view Layout(children: view()) {
  live me = await Server.account.me()

  task live { await Server.follow_changes() }

  <title>"What the Curb Allows"</title>
  if Server.session_ended { <SignInAgain/> }

  // An invisible screen keeps its typing and its scroll position.
  <div class="shell" class.signed-out={Server.session_ended}>
    <header>
      <a class="brand" href="/"><Icon name={icons.square_parking}/>"What the Curb Allows"</a>
      <nav>
        <NavLink href="/" section=""><Icon name={icons.search}/>"Find"</NavLink>
        <NavLink href="/streets" section="streets"><Icon name={icons.signpost}/>"Streets"</NavLink>
        if @me is not none { <StaysLink/> }
        if @me?.role is some(:officer | :manager) { <DraftsLink/> }
        if @me?.role == :manager {
          <NavLink href="/permits" section="permits"><Icon name={icons.ticket}/>"Permits"</NavLink>
          <NavLink href="/people" section="people"><Icon name={icons.users}/>"People"</NavLink>
        }
      </nav>
      if @me is some(profile) {
        <AccountMenu profile={profile}/>
      } else {
        <a class="button" href="/sign-in">"Sign in"</a>
      }
    </header>
    children()
  </div>
  <dialog.ConfirmDialog/>
  <toasts.ToastList/>
  <tooltips.Tooltips/>

  // The last title wins, and the screen's may be private.
  if Server.session_ended { <title>"Sign in again"</title> }
}

pub view Wide(children: view()) in Layout { <main class="flow">children()</main> }
pub view Narrow(children: view()) in Layout { <main class="flow narrow">children()</main> }

// `section` is the first segment of the addresses at which this link is marked as current.
view NavLink(section: Str, children: view(), ...a) {
  <a aria-current={if (router.segments().first() else "") == section { "page" }} ...>
    children()
  </a>
}

view StaysLink() {
  live mine = Server.stays.mine()
  live spoiled = @mine.map(it => it.stays.count(checked => not checked.is_allowed)) else 0

  <NavLink href="/stays" section="stays">
    <Icon name={icons.bookmark}/>
    "My stays"
    if @spoiled > 0 {
      <span class="badge danger" data-tip="No longer allowed">"{@spoiled}"</span>
    }
  </NavLink>
}

view DraftsLink() {
  live waiting = Server.drafts.count_waiting()

  <NavLink href="/drafts" section="drafts">
    <Icon name={icons.pencil_ruler}/>
    "Drafts"
    if @waiting is some(count) and count > 0 {
      <span class="badge warning" data-tip="Awaiting review">"{count}"</span>
    }
  </NavLink>
}

view AccountMenu(profile: Profile) {
  <menus.Menu class="ghost" aria-label="Account">
    view label() {
      <Avatar name={profile.name}/>
      <span class="wide-only">{profile.name}</span>
    }
    <menus.MenuLink href="/account">"Your account"</menus.MenuLink>
    <menus.MenuItem on.click={Server.sign_out("/")}>"Sign out"</menus.MenuItem>
  </menus.Menu>
}

// An input and its label. If what's typed is refused, Stet puts the reason after the label, inside
// the div.
pub view Field(label: Str, ...input) {<div><label>{label} <input .../></label></div>}
