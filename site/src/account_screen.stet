// A user's own account.
import editing { Draft }
import widgets/toasts
import ../../src/account
import ../../src/profile { Profile }
import ./layout { Field, Shell }
import ./people_screen { role_label }

view AccountScreen() at "/account" in Shell {
  live me = await Server.account.me()
  live saved = await Server.profile.mine()

  <title>"Your account"</title>
  <header>
    <hgroup><h1>{@me.name}</h1><p>{role_label(@me.role)}</p></hgroup>
  </header>
  <div class="columns halves">
    <section><h2>"How to reach you"</h2><ProfileForm saved={@saved}/></section>
    <section><h2>"Password"</h2><PasswordForm/></section>
  </div>
}

view ProfileForm(saved: Profile) {
  var draft = Draft.of(saved)

  <form
    edits={edit @draft}
    key={1}
    on.submit={
      await Server.profile.update(form)
      toasts.show("Your details are saved.", kind: :success)
    }
  >
    <Field label="Name" value={edit @draft.name} required autocomplete="name"/>
    <Field
      label="Phone"
      type="tel"
      value={edit @draft.phone}
      autocomplete="tel"
      placeholder="Only the duty officers can see it"
    />
    <footer><button class="primary">"Save"</button></footer>
  </form>
}

view PasswordForm() {
  var is_changed = false

  <form
    on.submit={
      @is_changed = false
      await Server.account.change_password(form)
      form.reset()
      @is_changed = true
    }
  >
    <Field
      label="Current password"
      name="old_password"
      type="password"
      required
      autocomplete="current-password"
    />
    <Field
      label="New password"
      name="new_password"
      type="password"
      required
      autocomplete="new-password"
    />
    <footer><button>"Change password"</button></footer>
    <p role="status">
      if @is_changed { "Your password has been changed." }
    </p>
  </form>
}
