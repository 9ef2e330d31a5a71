// A user's own account.
import editing { Draft }
import messages { translate }
import widgets/toasts
import ../../src/account { Me }
import ./layout { Shell }
import ./parts { Field, Heading }
import ./people_screen { role_name }

view AccountScreen() at "/account" in Shell {
  live me = await Server.account.me()

  <Heading title={translate("Your account")} detail={role_name(@me.role)}>
    <button on.click={Server.sign_out("/")}>{translate("Sign out")}</button>
  </Heading>
  <div class="columns"><NameForm me={@me}/><PasswordForm/></div>
}

view NameForm(me: Me) {
  var draft = Draft.of(me.name)

  <form
    class="card"
    edits={edit @draft}
    key={1}
    on.submit={
      await Server.account.rename(form)
      toasts.show(translate("Your name has been changed."), kind: :success)
    }
  >
    <Field label={translate("Name")} value={edit @draft} required autocomplete="name"/>
    <footer><button>{translate("Change name")}</button></footer>
  </form>
}

view PasswordForm() {
  <form
    class="card"
    on.submit={
      await Server.account.change_password(form)
      form.reset()
      toasts.show(translate("Your password has been changed."), kind: :success)
    }
  >
    <Field
      label={translate("Current password")}
      name="old_password"
      type="password"
      required
      autocomplete="current-password"
    />
    <Field
      label={translate("New password")}
      name="new_password"
      type="password"
      required
      autocomplete="new-password"
    />
    <footer><button>{translate("Change password")}</button></footer>
  </form>
}
