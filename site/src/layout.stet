// What the screens share.
import avatar { Avatar }
import icons { Icon }
import locale
import messages { translate }
import router
import widgets/dialog
import widgets/toasts
import ../../src/account
import ./sign_in { SignInAgain }

// Goes around every screen.
pub view Layout(children: view()) {
  <title>{translate("Host Family Turns")}</title>
  if Server.session_ended { <SignInAgain/> }

  // An invisible screen keeps its typing and its scroll position.
  <div class.signed-out={Server.session_ended}>
    children()
    <dialog.ConfirmDialog/>
    <toasts.ToastList/>
  </div>

  // The last title wins, and the screen's may be private.
  if Server.session_ended { <title>{translate("Sign in again")}</title> }
}

// Goes around the screens that a visitor can see.
pub view Porch(children: view()) in Layout { <main><PorchFrame>children()</PorchFrame></main> }

// The error page draws this itself, since it may take the place of `Shell`.
pub view PorchFrame(children: view()) {
  <div class="stack porch">
    <Brand/>
    children()
    <LanguageLink/>
  </div>
}

// Goes around the screens that need an account.
pub view Shell(children: view()) in Layout {
  live name = await Server.account.my_name()
  live is_staff = await Server.account.is_staff()

  task live { await Server.follow_changes() }

  <div class="shell">
    <header>
      <Brand/>
      <nav>
        if @is_staff { <OfficeLinks/> } else { <FamilyLinks/> }
      </nav>
      <div class="row">
        <a class="row account-link" href="/account" aria-label={translate("Your account")}>
          <Avatar name={@name}/>
          <span class="wide-only">{@name}</span>
        </a>
      </div>
    </header>
    <main class="flow">children()</main>
  </div>
}

view Brand() {
  <a class="brand" href="/"><Icon name={icons.moon_star}/>{translate("Host Family Turns")}</a>
}

// This keeps what follows the #, which is where an invitation has its code.
pub view LanguageLink() {
  if locale.language().starts_with("es") {
    <a class="button ghost" href="?lang=en#{router.fragment()}" lang="en">
      <Icon name={icons.languages}/>"English"
    </a>
  } else {
    <a class="button ghost" href="?lang=es#{router.fragment()}" lang="es">
      <Icon name={icons.languages}/>"Español"
    </a>
  }
}

view OfficeLinks() {
  <NavLink section="students"><Icon name={icons.backpack}/>{translate("Students")}</NavLink>
  <NavLink section="families"><Icon name={icons.house}/>{translate("Families")}</NavLink>
  <NavLink section="people"><Icon name={icons.users}/>{translate("People")}</NavLink>
}

view FamilyLinks() {
  <NavLink section="turn"><Icon name={icons.moon}/>{translate("Our turn")}</NavLink>
  <NavLink section="calendar"><Icon name={icons.calendar_days}/>{translate("Our dates")}</NavLink>
  <NavLink section="history"><Icon name={icons.scroll_text}/>{translate("History")}</NavLink>
  <NavLink section="home"><Icon name={icons.cooking_pot}/>{translate("Our home")}</NavLink>
}

view NavLink(section: Str, children: view()) {
  live is_current = router.segments().first() == section

  <a href="/{section}" aria-current={if @is_current { "page" }}>
    children()
  </a>
}

// A screen's title, a sentence about it, and then its buttons.
pub view Heading(title: Str, detail: Str, children: view()) {
  <title>{title}</title>
  <header>
    <hgroup><h1>{title}</h1><p>{detail}</p></hgroup>
    <div class="row">children()</div>
  </header>
}

// An input and its label. If what's typed is refused, Stet puts the reason after the label, inside
// the div.
pub view Field(label: Str, ...input) {<div><label>{label} <input .../></label></div>}
