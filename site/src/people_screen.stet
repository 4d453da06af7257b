// The keepers' list of accounts. For anyone else the query is refused, and they get the error page.
import avatar { Avatar }
import icons { Icon }
import extra/data_table
import widgets/menus
import ../../src/account
import ../../src/people { Person }
import ../../src/roles { Role }
import ./amounts { SignedAmount }
import ./form_dialog { FormButtons, FormDialog }
import ./layout { Field, Shell }

const roles_to_give: List<Role> = [:member, :keeper, :admin]

view PeopleScreen() at "/people" in Shell {
  live everyone = await Server.people.list()
  live me = await Server.account.me()
  var is_inviting = false

  <title>"People"</title>
  <header>
    <hgroup>
      <h1>"People"</h1>
      <p>"Only keepers can see everyone's balance."</p>
    </hgroup>
    <button class="primary" on.click={@is_inviting = true}>
      <Icon name={icons.user_plus}/>"Invite someone"
    </button>
  </header>
  for person in @everyone if person.membership is :waiting { <Newcomer person={person}/> }
  <PeopleTable
    everyone={@everyone.filter(person => person.membership is not :waiting)}
    is_admin={@me.is_admin}
  />
  if @is_inviting {
    <InviteDialog is_admin={@me.is_admin} on.close={@is_inviting = false}/>
  }
}

view Newcomer(person: Person) {
  <div class="card row">
    <p><strong>{person.name}</strong> " ({person.email}) is waiting to be let in."</p>
    <button
      class="ghost end"
      aria-label="Turn {person.email} away"
      on.click={await Server.people.turn_away(person.id)}
    >
      "Turn away"
    </button>
    <button aria-label="Let {person.email} in" on.click={await Server.people.let_in(person.id)}>
      "Let in"
    </button>
  </div>
}

view PeopleTable(everyone: List<Person>, is_admin: Bool) {
  live columns = [
    data_table.column("name", "Name", cell_class: "wrap"),
    data_table.column("role", "Role"),
    data_table.column("open_cups", "Cups to charge"),
    data_table.column("balance", "Balance"),
    data_table.actions_column("Manage"),
  ]
  live table = data_table.table(everyone, person => person.id, @columns, default_sort: "balance")

  <data_table.Table table={@table} label="Accounts">
    view cell(person, field) {
      match field {
        "name" => <NameCell person={person}/>
        "role" => <RoleCell person={person}/>
        "open_cups" => "{person.open_cups}"
        "balance" => <SignedAmount amount={person.balance}/>
        else => if person.may_change { <ManageMenu person={person} is_admin={is_admin}/> }
      }
    }
  </data_table.Table>
  <data_table.Footer table={@table}/>
}

view NameCell(person: Person) {
  <div class="person">
    <Avatar name={person.name}/>
    <div>
      <a href="/people/{person.id}">{person.name}</a>
      <small class="muted">{person.email}</small>
    </div>
  </div>
}

view RoleCell(person: Person) {
  if person.is_disabled {
    <span class="badge danger">"disabled"</span>
  } else {
    <span class="badge" class.primary={person.role is not :member}>
      {person.role.name}
      if person.is_invited { ", invited" }
    </span>
  }
}

view ManageMenu(person: Person, is_admin: Bool) {
  <menus.Menu aria-label="Manage {person.email}" class="ghost icon small">
    view label() { <Icon name={icons.ellipsis}/> }
    for role in roles_to_give if is_admin and role != person.role {
      <menus.MenuItem on.click={await Server.people.set_role(person.id, role)}>
        "Make {role.name}"
      </menus.MenuItem>
    }
    <menus.MenuItem on.click={await Server.people.set_disabled(person.id, not person.is_disabled)}>
      if person.is_disabled { "Enable" } else { "Disable" }
    </menus.MenuItem>
    if person.is_invited {
      <menus.MenuItem on.click={await Server.people.withdraw(person.id)}>
        "Withdraw the invitation"
      </menus.MenuItem>
    }
  </menus.Menu>
}

view InviteDialog(is_admin: Bool, on.close) {
  <FormDialog title="Invite a coworker" on.close={on.close()}>
    <form
      on.submit={
        await Server.people.invite(form)
        on.close()
      }
    >
      <Field label="Their name" name="name" required autocomplete="off"/>
      <Field label="Their email" name="email" type="email" required autocomplete="off"/>
      <label>
        "Their role"
        <select name="role">
          for role in roles_to_give if is_admin or role is :member {
            <option value={role}>{role.name}</option>
          }
        </select>
      </label>
      if is_admin {
        <p class="muted">
          "A keeper counts the cupboard and sees everyone's balance. An admin can also demote or disable any other admin, including you."
        </p>
      }
      <FormButtons label="Invite" on.cancel={on.close()}/>
    </form>
  </FormDialog>
}
