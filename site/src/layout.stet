// What the screens share.
import icons { Icon }
import locale
import messages
import router
import widgets/dialog
import widgets/toasts
import ../../src/account
import ./sign_in { SignInAgain }

table Say       | text: Literal? {
  app_name      | `Pantry Rotation Sale`
  sign_in_again | `Sign in again`
  sign_out      | `Sign out`
  storeroom     | `Storeroom`
  on_sale       | `On sale`
  people        | `People`
  my_orders     | `My orders`
  handovers     | `Handovers`
  cancel        | `Cancel`
}

Say is translated

// Goes around every screen.
pub view Layout(children: view()) {
  <title>{say(:app_name)}</title>
  if Server.session_ended { <SignInAgain/> }

  // An invisible screen keeps its typing and its scroll position.
  <div class.signed-out={Server.session_ended}>children()</div>
  <dialog.ConfirmDialog/>
  <toasts.ToastList/>

  // The last title wins, and the screen's may be private.
  if Server.session_ended { <title>{say(:sign_in_again)}</title> }
}

pub view VisitorLayout(children: view()) in Layout { <main class="flow narrow">children()</main> }

// Goes around the screens that need an account.
pub view Shell(children: view()) in Layout {
  live me = await Server.account.me()

  task live { await Server.follow_changes() }

  <div class="shell">
    <header>
      <a class="brand" href="/"><Icon name={icons.wheat}/><span>{say(:app_name)}</span></a>
      if @me.is_let_in { <Navigation is_storekeeper={@me.is_storekeeper}/> }
      <div class="row account-links">
        <LanguageLink/>
        <a class="button ghost" href="/account" aria-label={@me.name}>
          <Icon name={icons.circle_user}/><span>{@me.name}</span>
        </a>
        <button class="ghost" aria-label={say(:sign_out)} on.click={Server.sign_out("/")}>
          <Icon name={icons.log_out}/>
          <span>{say(:sign_out)}</span>
        </button>
      </div>
    </header>
    <main class="flow">children()</main>
  </div>
}

view Navigation(is_storekeeper: Bool) {
  <nav>
    <NavLink to="/" icon={icons.shopping_basket} label={say(:on_sale)}/>
    <NavLink to="/orders" icon={icons.receipt_japanese_yen} label={say(:my_orders)}/>
    if is_storekeeper {
      <NavLink to="/counter" icon={icons.hand_helping} label={say(:handovers)}/>
      <NavLink to="/storeroom" icon={icons.warehouse} label={say(:storeroom)}/>
      <NavLink to="/people" icon={icons.users} label={say(:people)}/>
    }
  </nav>
}

view NavLink(to: Href, icon: icons.Drawing, label: Str) {
  live is_current = "/{router.segments().first() else ""}" == "{to}"

  <a href={to} aria-current={if @is_current { "page" }}>
    <Icon name={icon}/>{label}
  </a>
}

// Each language is named in its own words, so that someone who can't read the page can find it.
pub view LanguageLink() {
  if locale.language().starts_with("ja") {
    <a class="button ghost" href="?lang=en" lang="en">"English"</a>
  } else {
    <a class="button ghost" href="?lang=ja" lang="ja">"日本語"</a>
  }
}

// An input and its label. If what's typed is refused, Stet puts the reason after the label, inside
// the div.
pub view Field(label: Str, hint: Str = "", ...input) {
  <div>
    <label>{label} <input .../></label>
    if not hint.is_empty() { <small class="hint">{hint}</small> }
  </div>
}

pub view FormDialog(title: Str, about: Str? = none, on.close, children: view()) {
  <dialog.Dialog aria-label={title} on.close={on.close()}>
    if about is some(text) {
      <hgroup><h2>{title}</h2><p>{text}</p></hgroup>
    } else {
      <h2>{title}</h2>
    }
    children()
  </dialog.Dialog>
}

pub view FormFooter(submit: Str, cancel: Str? = none, on.cancel) {
  <footer>
    <button type="button" on.click={on.cancel()}>{cancel else say(:cancel)}</button>
    <button class="primary">{submit}</button>
  </footer>
}
