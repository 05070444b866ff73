// The admins' list of accounts. For anyone else the query is refused, and they get the error page.
import avatar { Avatar }
import calls
import icons { Icon }
import extra/data_table
import widgets/dialog
import widgets/menus
import widgets/toasts
import ../../share/roles { Role }
import ../../src/people { Person }
import ./form_parts { Field, FormButtons, NameField }
import ./inline_name { InlineName }
import ./layout { Heading, Shell }

view PeopleScreen() at "/people" in Shell {
  live everyone = await Server.people.list()
  live columns = [
    data_table.column("name", "Name", cell_class: "wrap"),
    data_table.column("email", "Email", cell_class: "wrap"),
    data_table.column("role", "Role", cell_class: "wrap"),
    data_table.actions_column("Changes"),
  ]
  live table = data_table.table(
    @everyone,
    person => person.id,
    @columns,
    default_sort: "name",
    is_paged: false,
  )
  var is_inviting = false
  var renaming_id: Text? = none

  <Heading title="People" about="Only those who are invited can see the register.">
    <button class="primary" on.click={@is_inviting = true}>
      <Icon name={icons.plus}/>"Invite someone"
    </button>
  </Heading>
  <data_table.Table table={@table} label="People" style.max-height="75vh">
    view cell(person, field) {
      match field {
        "name" => <span class="row"><Avatar name={person.name}/>{person.name}</span>
        "email" => "{person.email}"
        "role" => <Standing person={person}/>
        else => <PersonMenu person={person} on.rename={@renaming_id = person.id}/>
      }
    }
  </data_table.Table>
  if @is_inviting { <InviteDialog on.close={@is_inviting = false}/> }
  if @everyone.first_where(it => it.id == @renaming_id) is some(person) {
    <NameDialog person={person} key={person.id} on.close={@renaming_id = none}/>
  }
}

view Standing(person: Person) {
  <span class="row standing">
    {person.role.title}
    if person.invited_by is some(sender) {
      <span class="badge"><span>"Invited by " <InlineName name={sender}/></span></span>
    } else if person.is_invited {
      <span class="badge">"Invited"</span>
    }
    if person.is_disabled { <span class="badge danger">"Disabled"</span> }
  </span>
}

view PersonMenu(person: Person, on.rename) {
  <menus.Menu class="ghost icon small" aria-label="Change {person.email}">
    view label() { <Icon name={icons.ellipsis}/> }
    <menus.MenuItem on.click={on.rename()}>"Change name…"</menus.MenuItem>
    if person.may_change {
      for role in Role.all.filter(it => it != person.role) key role {
        <menus.MenuItem on.click={Server.people.set_role(person.id, role)}>
          "Make {role.name}"
        </menus.MenuItem>
      }
      <menus.MenuItem on.click={Server.people.set_disabled(person.id, not person.is_disabled)}>
        if person.is_disabled { "Enable" } else { "Disable" }
      </menus.MenuItem>
    }
    if person.is_invited {
      <menus.MenuItem on.click={Server.people.withdraw(person.id)}>
        "Cancel the invitation"
      </menus.MenuItem>
    }
  </menus.Menu>
}

view NameDialog(person: Person, on.close) {
  live decision = calls.deciding_on(person.name)

  <dialog.Dialog aria-label="Change a name" on.close={on.close()}>
    <form
      on.submit={
        await Server.people.rename(person.id, @decision.seen, form)
        await on.close()
      }
    >
      <hgroup><h2>"Change a name"</h2><p>{person.email}</p></hgroup>
      <NameField label="Name" name={person.name}/>
      <FormButtons submit="Save" on.cancel={on.close()}/>
    </form>
  </dialog.Dialog>
}

view InviteDialog(on.close) {
  <dialog.Dialog aria-label="New invitation" on.close={on.close()}>
    <form
      on.submit={
        await Server.people.invite(form)
        toasts.show("The invitation is on its way.", kind: :success)
        on.close()
      }
    >
      <h2>"New invitation"</h2>
      <Field label="Their name" name="name" required autocomplete="off"/>
      <Field label="Their email" name="email" type="email" required autocomplete="off"/>
      <fieldset name="role">
        <legend>"Their role"</legend>
        for role in Role.all key role {
          <label class="choice">
            <input type="radio" name="role" value={role} aria-label={role.title} required/>
            <span>{role.title} <small>{role.summary}</small></span>
          </label>
        }
      </fieldset>
      <small class="muted">"An admin can demote or disable any other admin, including you."</small>
      <FormButtons submit="Invite" on.cancel={on.close()}/>
    </form>
  </dialog.Dialog>
}
