// The storekeeper's list of accounts. For anyone else the query is refused.
import messages
import extra/data_table { DataTable }
import widgets/toasts
import ../../src/account
import ../../src/people { Person, Withdrawn }
import ../../src/roles { Role }
import ./layout { Field, Shell }
import ./outages { holding }

table Say          | text: Literal? {
  people           | `People`
  at_the_door      | `Waiting to be let in`
  at_the_door_hint | `Only let in someone whom you know to be in the association.`
  let_in           | `Let in`
  turn_away        | `Turn away`
  person_name      | `Name`
  email            | `Email`
  role             | `Role`
  actions          | `Actions`
  invited          | `Invited`
  disabled         | `Disabled`
  enable           | `Enable`
  disable          | `Disable`
  withdraw         | `Withdraw invitation`
  make(role: Text) | `Make {role}`
  were_withdrawn   | `These invitations were withdrawn, since an admin was removed. Invite again anyone who should still have one.`
  invited_as(name: Text, email: Text, role: Text) | `{name} ({email}), as {role}`
  invite_someone   | `Invite someone`
  their_name       | `Their name`
  their_email      | `Their email`
  their_role       | `Their role`
  admin_warning    | `An admin can demote or disable any other admin, including you.`
  invite           | `Invite`
  invitation_sent  | `The invitation is on its way.`
  newcomer         | `newcomer`
  household        | `household`
  storekeeper      | `storekeeper`
  admin            | `admin`
}

Say is translated

fn role_name(role: Role) -> Text {
  match role {
    :newcomer => say(:newcomer)
    :household => say(:household)
    :storekeeper => say(:storekeeper)
    :admin => say(:admin)
  }
}

fn is_at_the_door(person: Person) -> Bool { person.role is :newcomer and not person.is_disabled }

view PeopleScreen() at "/people" in Shell {
  live everyone = await Server.people.list()
  live me = await Server.account.me()
  live newcomers = @everyone.filter(is_at_the_door)
  var withdrawn: List<Withdrawn> = []

  <title>{say(:people)}</title>
  <h1>{say(:people)}</h1>
  if not @newcomers.is_empty() {
    <div class="card stack">
      <hgroup><h2>{say(:at_the_door)}</h2><p>{say(:at_the_door_hint)}</p></hgroup>
      <ul class="list">
        for person in @newcomers { <NewcomerRow person={person}/> }
      </ul>
    </div>
  }
  <PeopleTable
    everyone={@everyone.filter(it => not is_at_the_door(it))}
    is_admin={@me.is_admin}
    on.withdrawn={@withdrawn += value}
  />
  if not @withdrawn.is_empty() {
    <WithdrawnNotice key={@withdrawn.size} withdrawn={@withdrawn}/>
  }
  <InviteForm is_admin={@me.is_admin}/>
}

view NewcomerRow(person: Person) {
  <li class="newcomer">
    <div>{person.name} <small>{person.email}</small></div>
    <PersonButton
      person={person}
      label={say(:turn_away)}
      on.click={_ = await Server.people.set_disabled(person.id, true)}
    />
    <PersonButton
      person={person}
      label={say(:let_in)}
      class="primary"
      on.click={await Server.people.let_in(person.id)}
    />
  </li>
}

view PeopleTable(everyone: List<Person>, is_admin: Bool, on.withdrawn: List<Withdrawn>) {
  live columns = [
    data_table.column("name", say(:person_name)),
    data_table.column("email", say(:email)),
    data_table.column("role", say(:role)),
    data_table.column("buttons", say(:actions), has_data: false),
  ]
  live table = data_table.table(everyone, person => person.id, @columns)

  <DataTable table={@table} label={say(:people)}>
    view cell(person, field) {
      match field {
        "role" => <RoleBadges person={person}/>
        "buttons" => if person.may_change {
          <PersonButtons
            latest={person}
            is_admin={is_admin}
            on.withdrawn={await on.withdrawn(value)}
          />
        }
        else => "{@table.cell_text(person, field)}"
      }
    }
  </DataTable>
}

view RoleBadges(person: Person) {
  <span class="row">
    <span class="role">{role_name(person.role)}</span>
    if person.is_invited { <span class="badge">{say(:invited)}</span> }
    if person.is_disabled { <span class="badge danger">{say(:disabled)}</span> }
  </span>
}

view PersonButtons(latest: Person, is_admin: Bool, on.withdrawn: List<Withdrawn>) {
  // If a reply is lost, the button stays, so that pressing it again tells whose were withdrawn.
  live held = holding(latest)
  live person = @held.shown

  fn set_role(role: Role) {
    withdrawn = await @held.send(() => await Server.people.set_role(latest.id, role))
    await on.withdrawn(withdrawn)
  }

  fn set_disabled(is_disabled: Bool) {
    withdrawn = await @held.send(() => await Server.people.set_disabled(latest.id, is_disabled))
    await on.withdrawn(withdrawn)
  }

  <div class="row">
    if is_admin {
      for role in Role.all.filter(it => it is not :newcomer and it != @person.role) key role {
        <PersonButton
          person={@person}
          label={say(:make(role_name(role)))}
          on.click={await set_role(role)}
        />
      }
    }
    <PersonButton
      person={@person}
      label={if @person.is_disabled { say(:enable) } else { say(:disable) }}
      on.click={await set_disabled(not @person.is_disabled)}
    />
    if @person.is_invited {
      <PersonButton
        person={@person}
        label={say(:withdraw)}
        on.click={await Server.people.withdraw(@person.id)}
      />
    }
  </div>
}

view PersonButton(person: Person, label: Str, ...button) {
  <button class="small" aria-label="{label}: {person.email}" ...>{label}</button>
}

// It takes the focus, since it may be below a long table.
view WithdrawnNotice(withdrawn: List<Withdrawn>) {
  <div class="alert warning withdrawn" role="status" tabindex="-1" autofocus>
    <div>
      <p>{say(:were_withdrawn)}</p>
      <ul>
        for i, it in withdrawn key i {
          <li>{say(:invited_as(it.name, it.email, role_name(it.role)))}</li>
        }
      </ul>
    </div>
  </div>
}

view InviteForm(is_admin: Bool) {
  live roles = Role.all.filter(it => it is :household or (is_admin and it is not :newcomer))

  <form
    class="card narrow-form"
    on.submit={
      await Server.people.invite(form)
      form.reset()
      toasts.show(say(:invitation_sent), kind: :success)
    }
  >
    <h2>{say(:invite_someone)}</h2>
    <Field label={say(:their_name)} name="name" required autocomplete="off"/>
    <Field label={say(:their_email)} name="email" type="email" required autocomplete="off"/>
    <label>
      {say(:their_role)}
      <select name="role">
        for role in @roles key role { <option value={role}>{role_name(role)}</option> }
      </select>
    </label>
    if is_admin { <p class="muted">{say(:admin_warning)}</p> }
    <button>{say(:invite)}</button>
  </form>
}
