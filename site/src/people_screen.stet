// The coordinators' list of accounts. For anyone else the query is refused.
import avatar { Avatar }
import icons { Icon }
import messages { translate }
import widgets/menus { Menu, MenuItem }
import ../../src/people { Person }
import ../../src/roles { Role }
import ./layout { Shell }
import ./parts { Field, Heading }

table Say            | text: Literal? {
  let_in(name: Text) | `Let {name} in`
  change(name: Text) | `Change {name}`
}

Say is translated

pub fn role_name(role: Role) -> Text {
  match role {
    :waiting => translate("Waiting")
    :volunteer => translate("Volunteer")
    :coordinator => translate("Coordinator")
  }
}

view PeopleScreen() at "/people" in Shell {
  live everyone = await Server.people.list()

  <Heading
    title={translate("People")}
    detail={translate("Anyone can create an account, but they see nothing until you let them in.")}
  />
  <div class="columns">
    <ul class="list wide">
      for person in @everyone.sorted_by(it => (it.is_disabled, it.role != :waiting)) {
        <PersonRow person={person}/>
      }
    </ul>
    <InviteForm/>
  </div>
}

view PersonRow(person: Person) {
  <li tabindex="-1">
    <Avatar name={person.name}/>
    <div>{person.name}<small>{person.email}</small></div>
    if person.is_invited { <span class="badge">{translate("Invited")}</span> }
    if person.is_disabled {
      <span class="badge danger">{translate("Disabled")}</span>
    } else if person.role is :waiting {
      <button
        class="primary small"
        aria-label={say(:let_in(person.name))}
        on.click={await Server.people.set_role(person.id, :volunteer)}
      >
        {translate("Let in")}
      </button>
    } else {
      <span class="badge" class.primary={person.role is :coordinator}>
        {role_name(person.role)}
      </span>
    }
    if person.may_change { <PersonMenu person={person}/> }
  </li>
}

view PersonMenu(person: Person) {
  <Menu class="ghost icon" aria-label={say(:change(person.name))}>
    view label() { <Icon name={icons.ellipsis}/> }
    if person.role is :volunteer {
      <MenuItem on.click={await Server.people.set_role(person.id, :coordinator)}>
        {translate("Make coordinator")}
      </MenuItem>
    } else if person.role is :coordinator {
      <MenuItem on.click={await Server.people.set_role(person.id, :volunteer)}>
        {translate("Make volunteer")}
      </MenuItem>
    }
    <MenuItem on.click={await Server.people.set_disabled(person.id, not person.is_disabled)}>
      {if person.is_disabled { translate("Enable") } else { translate("Disable") }}
    </MenuItem>
    if person.is_invited {
      <MenuItem on.click={await Server.people.withdraw(person.id)}>
        {translate("Withdraw the invitation")}
      </MenuItem>
    }
  </Menu>
}

view InviteForm() {
  <form
    class="card"
    on.submit={
      await Server.people.invite(form)
      form.reset()
    }
  >
    <h2>{translate("Invite someone")}</h2>
    <Field label={translate("Their name")} name="name" required autocomplete="off"/>
    <Field label={translate("Their email")} name="email" type="email" required autocomplete="off"/>
    <label>
      {translate("Their role")}
      <select name="role">
        for role in [Role.volunteer, Role.coordinator] key role {
          <option value={role}>{role_name(role)}</option>
        }
      </select>
    </label>
    <p class="muted">
      {translate("A coordinator can demote or disable any other, including you.")}
    </p>
    <footer><button>{translate("Invite")}</button></footer>
  </form>
}
