// A user's own account.
import editing { Draft }
import widgets/toasts
import ../../src/account
import ./layout { Shell }
import ./parts { Field, Heading }

view AccountScreen() at "/account" in Shell {
  live name = await Server.account.own_name()
  var draft = Draft.of(@name)

  <Heading title="Your account" lead="Others see your name on your requests and observations."/>
  <form
    class="card short-form"
    edits={edit @draft}
    key={1}
    on.submit={
      await Server.account.rename(form)
      toasts.show("Your name is saved.", kind: :success)
    }
  >
    <Field label="Name" value={edit @draft} required autocomplete="name"/>
    <button>"Change name"</button>
  </form>
  <PasswordForm/>
}

view PasswordForm() {
  var is_changed = false

  <form
    class="card short-form"
    on.submit={
      @is_changed = false
      await Server.account.change_password(form)
      form.reset()
      @is_changed = true
    }
  >
    <Field
      label="Current password"
      name="old_password"
      type="password"
      required
      autocomplete="current-password"
    />
    <Field
      label="New password"
      name="new_password"
      type="password"
      required
      autocomplete="new-password"
    />
    <button>"Change password"</button>
    <p role="status">
      if @is_changed { "Your password has been changed." }
    </p>
  </form>
}
