// A user's own account.
import calls
import widgets/toasts
import ../../src/account
import ./form_parts { Field, NameField }
import ./layout { Heading, Shell }

view AccountScreen() at "/account" in Shell {
  live me = await Server.account.me()
  var is_changed = false

  <Heading title={@me.name} about="{@me.role.title}. {@me.role.summary}">
    // A phone's nav has no room for these.
    <a class="button narrow-only" href="/plans">"Plans"</a>
    if @me.role is :admin { <a class="button narrow-only" href="/people">"People"</a> }
  </Heading>
  <NameForm name={@me.name}/>
  <form
    class="card short-form"
    on.submit={
      @is_changed = false
      await Server.account.change_password(form)
      form.reset()
      @is_changed = true
    }
  >
    <Field
      label="Current password"
      name="old_password"
      type="password"
      required
      autocomplete="current-password"
    />
    <Field
      label="New password"
      name="new_password"
      type="password"
      required
      autocomplete="new-password"
    />
    <button class="primary">"Change password"</button>
    <p role="status">
      if @is_changed { "Your password has been changed." }
    </p>
  </form>
}

view NameForm(name: Text) {
  live decision = calls.deciding_on(name)

  <form
    class="card short-form"
    on.submit={
      await Server.account.rename(@decision.seen, form)
      form.reset()
      toasts.show("Your name is saved.", kind: :success)
    }
  >
    <NameField label="Your name" name={name}/>
    <button class="primary">"Change name"</button>
  </form>
}
