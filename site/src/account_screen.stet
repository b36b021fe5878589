// A user's own account.
import calls { Edit }
import editing { Draft }
import messages
import widgets/toasts
import ../../src/account
import ./layout { Field, Shell }
import ./outages { holding }

table Say          | text: Literal? {
  your_account     | `Your account`
  your_name        | `Name`
  name_hint        | `The storekeeper sees this on your orders.`
  change_name      | `Change name`
  current_password | `Current password`
  new_password     | `New password`
  change_password  | `Change password`
  password_changed | `Your password has been changed.`
  renamed          | `Your name has been changed.`
}

Say is translated

view AccountScreen() at "/account" in Shell {
  live me = await Server.account.me()

  <title>{say(:your_account)}</title>
  <h1>{say(:your_account)}</h1>
  <NameForm name={@me.name}/>
  <PasswordForm/>
}

view NameForm(name: account.UserName) {
  live held = holding(name)
  var draft = Draft.of(@held.shown)

  fn rename(change: Edit<account.UserName>) {
    await @held.send(() => await Server.account.rename(change))
  }

  <form
    class="card narrow-form"
    edits={edit @draft}
    key="name"
    on.submit={
      await rename(form)
      toasts.show(say(:renamed), kind: :success)
    }
  >
    <Field label={say(:your_name)} hint={say(:name_hint)} value={edit @draft} required/>
    <button>{say(:change_name)}</button>
  </form>
}

view PasswordForm() {
  var is_changed = false

  <form
    class="card narrow-form"
    on.submit={
      @is_changed = false
      await Server.account.change_password(form)
      form.reset()
      @is_changed = true
    }
  >
    <Field
      label={say(:current_password)}
      name="old_password"
      type="password"
      required
      autocomplete="current-password"
    />
    <Field
      label={say(:new_password)}
      name="new_password"
      type="password"
      required
      autocomplete="new-password"
    />
    <button>{say(:change_password)}</button>
    <p role="status">
      if @is_changed { {say(:password_changed)} }
    </p>
  </form>
}
