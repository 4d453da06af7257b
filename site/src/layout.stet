// What the screens share.
import avatar { Avatar }
import icons { Icon }
import router
import widgets/dialog
import widgets/menus
import widgets/toasts
import widgets/tooltips
import ../../src/account
import ./sign_in { SignInAgain }

// Goes around every screen, including the sign-in form.
pub view Layout(children: view()) {
  <title>"Coffee Tally"</title>
  if Server.session_ended { <SignInAgain/> }

  // An invisible screen keeps its typing and its scroll position.
  <div class.signed-out={Server.session_ended}>children()</div>

  // The last title wins, and the screen's may be private.
  if Server.session_ended { <title>"Sign in again"</title> }
}

// Goes around the screens that a visitor can open.
pub view VisitorLayout(children: view()) in Layout { <main class="flow narrow">children()</main> }

// Goes around the screens that need an account.
pub view Shell(children: view()) in Layout {
  live me = await Server.account.me()

  // Shows what the rest of the office does meanwhile.
  task live { await Server.follow_changes() }

  <div class="shell">
    <header>
      <a class="brand" href="/"><Icon name={icons.tally_5}/>"Coffee Tally"</a>
      if @me.is_member { <MainNav is_keeper={@me.is_keeper}/> }
      <AccountMenu name={@me.name}/>
    </header>
    <main class="flow">children()</main>
  </div>
  <dialog.ConfirmDialog/>
  <toasts.ToastList/>
  <tooltips.Tooltips/>
}

view MainNav(is_keeper: Bool) {
  <nav aria-label="Main">
    <NavLink address="/" icon={icons.coffee}>"Coffee"</NavLink>
    <NavLink address="/supplies" icon={icons.shopping_basket}>"Supplies"</NavLink>
    <NavLink address="/balance" icon={icons.wallet}>"Balance"</NavLink>
    <NavLink address="/prices" icon={icons.chart_column}>"Prices"</NavLink>
    if is_keeper {
      <NavLink address="/count" icon={icons.clipboard_check}>"Count"</NavLink>
      <NavLink address="/people" icon={icons.users}>"People"</NavLink>
    }
  </nav>
}

view NavLink(address: Href, icon: icons.Drawing, children: view()) {
  live is_current = "{address}" == "/{router.segments().first() else ""}"

  <a href={address} aria-current={if @is_current { "page" }}>
    <Icon name={icon}/>children()
  </a>
}

view AccountMenu(name: Str) {
  <div class="row">
    <menus.Menu aria-label="Your account" class="ghost">
      view label() { <Avatar name={name}/> }
      <menus.MenuLink href="/account">"Name and password"</menus.MenuLink>
      <menus.MenuItem on.click={Server.sign_out("/")}>"Sign out"</menus.MenuItem>
    </menus.Menu>
  </div>
}

// An input and its label. If what's typed is refused, Stet puts the reason after the label, inside
// the div.
pub view Field(label: Str, ...input) {<div><label>{label} <input .../></label></div>}
