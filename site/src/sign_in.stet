// Signing in and joining. Either one loads the page afresh, at the same address.
import calls
import icons { Icon }
import messages
import ../../share/joining { anyone_may_join }
import ../../src/account
import ../../src/food { Category }
import ./food_icon { FoodIcon }
import ./layout { Field, LanguageLink }

table Say        | text: Literal? {
  app_name       | `Pantry Rotation Sale`
  pitch          | `Take home the association's emergency food at a discount before it reaches its date.`
  promise        | `No sale dips into the reserve that we keep for a disaster.`
  welcome        | `Welcome`
  email          | `Email`
  password       | `Password`
  sign_in        | `Sign in`
  forgot         | `Forgot your password?`
  back           | `Back`
  create_account | `Create an account`
  your_name      | `Name`
  name_hint      | `As the association knows you, such as “Sato, block 2”.`
  code_sent      | `We've emailed you a code.`
  code           | `Code`
  join           | `Join`
  sign_in_again  | `Sign in again`
  session_ended  | `Your session has ended.`
  as_visitor     | `Continue as a visitor`
}

Say is translated

// What a visitor sees in place of any screen.
pub view Welcome() {
  <main class="welcome">
    <div class="stack">
      <div class="row">
        for category in [Category.rice, Category.water, Category.canned] key category {
          <FoodIcon category={category}/>
        }
        <div class="end"><LanguageLink/></div>
      </div>
      <h1>{say(:app_name)}</h1>
      <p class="lead">{say(:pitch)}</p>
      <p class="row muted"><Icon name={icons.shield_check}/>{say(:promise)}</p>
    </div>
    <SignInForm/>
  </main>
}

view SignInForm() {
  var is_joining = false

  <div class="card stack sign-in">
    <h2>{say(:welcome)}</h2>
    if @is_joining {
      <JoinForm/>
    } else {
      <form on.submit={await Server.account.sign_in(form)}>
        <Field label={say(:email)} name="email" type="email" required autocomplete="username"/>
        <Field
          label={say(:password)}
          name="password"
          type="password"
          required
          autocomplete="current-password"
        />
        <button class="primary">{say(:sign_in)}</button>
        // This loads a new page, so that SignInAgain doesn't stay over it.
        <a href="/forgot-password" rel="external">{say(:forgot)}</a>
      </form>
    }
    if anyone_may_join {
      <button on.click={@is_joining = not @is_joining}>
        if @is_joining { {say(:back)} } else { {say(:create_account)} }
      </button>
    }
  </div>
}

// The server first answers by mailing a code. The form is then sent again with that.
view JoinForm() {
  var needs_code = false

  action join(name: account.UserName, email: Text, password: Text, code: Text?) {
    skip if running

    await Server.account.join(name, email, password, code) catch error {
      if error.kind is :uncertain and code is not none {
        fail calls.invalid("Your account may have been created. If you can't sign in, try again.")
      }

      fail error
    }

    if code is none { @needs_code = true }
  }

  <form on.submit={join(form)}>
    <Field
      label={say(:email)}
      name="email"
      type="email"
      required
      readonly={@needs_code}
      autocomplete="username"
      autofocus
    />
    <Field label={say(:your_name)} hint={say(:name_hint)} name="name" required autocomplete="name"/>
    <Field
      label={say(:password)}
      name="password"
      type="password"
      required
      autocomplete="new-password"
    />
    <fieldset name="code">
      if @needs_code {
        <p role="status">{say(:code_sent)}</p>
        <Field label={say(:code)} name="code" required autocomplete="one-time-code" autofocus/>
      }
    </fieldset>
    <button class="primary">{say(:join)}</button>
  </form>
}

// For a session that ends while a screen is open. The same member signs in with no reload.
pub view SignInAgain() {
  // Escape does nothing, since there's no screen to go back to.
  <dialog aria-label={say(:sign_in_again)} class="sign-in-again" on.cancel={}>
    <SignInForm/>

    // This follows the form so that it doesn't get the focus, where a typed space would press it.
    <div class="row">
      <p>{say(:session_ended)}</p>
      <button class="end" on.click={Nav.reload()}>{say(:as_visitor)}</button>
    </div>
  </dialog>
}
