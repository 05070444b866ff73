// Signing in, which loads the page afresh at the same address.
import ../../src/account
import ./form_parts { Field }

pub view Welcome() {
  <main class="welcome">
    <div class="stack">
      <h1>"Can we say that yet?"</h1>
      <p class="muted">
        "Every promise on the landing page, tied to the features and the price plan that would make it true."
      </p>
      <p class="row">
        <span class="badge success">"Yes"</span>
        <span class="badge warning">"Only with a trial label"</span>
        <span class="badge danger">"Not yet"</span>
      </p>
    </div>
    <SignInForm/>
  </main>
}

view SignInForm() {
  live has_accounts = Server.account.has_accounts()

  <form class="card sign-in" on.submit={await Server.account.sign_in(form)}>
    <h2>"Welcome back"</h2>
    if @has_accounts == false {
      <p class="alert warning">
        "Nobody has an account yet. To add the first admin, start the server with ADMIN_EMAIL and ADMIN_PASSWORD."
      </p>
    }
    <Field label="Email" name="email" type="email" required autocomplete="username"/>
    <Field
      label="Password"
      name="password"
      type="password"
      required
      autocomplete="current-password"
    />
    <button class="primary">"Sign in"</button>
    // This loads a new page, so that SignInAgain doesn't stay over it.
    <a href="/forgot-password" rel="external">"Forgot your password?"</a>
    <small class="muted">"New here? Ask your admin for an invitation."</small>
  </form>
}

// For a session that ends while a screen is open. The same member signs in with no reload.
pub view SignInAgain() {
  // Escape does nothing, since there's no screen to go back to.
  <dialog aria-label="Sign in again" class="sign-in-again" on.cancel={}>
    <SignInForm/>

    // This follows the form so that it doesn't get the focus, where a typed space would press it.
    <div class="row">
      <p>"Your session has ended."</p>
      <button class="end" on.click={Nav.reload()}>"Continue as a visitor"</button>
    </div>
  </dialog>
}
