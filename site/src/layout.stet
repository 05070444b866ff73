// The frames that go around the screens.
import avatar { Avatar }
import icons { Icon }
import router
import widgets/dialog
import widgets/toasts
import ../../share/direction { isolated }
import ../../src/account
import ../../src/corrections
import ./sign_in { SignInAgain }

// Goes around every screen.
pub view Layout(children: view()) {
  <title>"Can We Say That Yet"</title>
  if Server.session_ended { <SignInAgain/> }

  // An invisible screen keeps its typing and its scroll position.
  <div class.signed-out={Server.session_ended}>children()</div>
  <dialog.ConfirmDialog/>
  <toasts.ToastList/>

  // The last title wins, and the screen's may be private.
  if Server.session_ended { <title>"Sign in again"</title> }
}

// Goes around the forms for someone who can't sign in yet.
pub view Doorway(children: view()) in Layout { <main class="flow narrow">children()</main> }

// Goes around the screens that need an account.
pub view Shell(children: view()) in Layout {
  live me = await Server.account.me()
  live to_correct = await Server.corrections.count()
  live to_correct_soon = await Server.corrections.count_soon()

  // A verdict can change at any moment, by someone else's hand.
  task live { await Server.follow_changes() }

  <div class="shell side">
    <header>
      <a class="brand" href="/"><Icon name={icons.message_square_quote}/>"Can We Say That Yet"</a>
      <nav>
        <NavLink href="/" section="sentences">
          <Icon name={icons.text_quote}/>"Sentences"
        </NavLink>
        <NavLink href="/corrections" section="corrections">
          <Icon name={icons.triangle_alert}/>"To correct"
          <span class="nav-counts">
            if @to_correct > 0 { <span class="nav-count">"{@to_correct}"</span> }
            if @to_correct_soon > 0 { <span class="nav-soon">"{@to_correct_soon} soon"</span> }
          </span>
        </NavLink>
        <NavLink href="/features" section="features">
          <Icon name={icons.blocks}/>"Features"
        </NavLink>
        <NavLink href="/landing-page" section="landing-page">
          <Icon name={icons.globe}/>"Landing page"
        </NavLink>
        <NavLink href="/history" section="history">
          <Icon name={icons.clock}/>"History"
        </NavLink>
        <NavLink href="/plans" section="plans" class="wide-only">
          <Icon name={icons.tags}/>"Plans"
        </NavLink>
        if @me.role is :admin {
          <NavLink href="/people" section="people" class="wide-only">
            <Icon name={icons.users}/>"People"
          </NavLink>
        }
      </nav>
      <div class="row">
        <a class="me" href="/account" aria-label="Your account">
          <Avatar name={@me.name}/>
          <span class="wide-only">{@me.name} <small class="muted">{@me.role.title}</small></span>
        </a>
        <button
          class="ghost icon end"
          aria-label="Sign out"
          title="Sign out"
          on.click={Server.sign_out("/")}
        >
          <Icon name={icons.log_out}/>
        </button>
      </div>
    </header>
    <main class="flow">children()</main>
  </div>
}

// The link is marked as current on every screen whose path begins with `section`.
view NavLink(section: Str, children: view(), ...a) {
  <a aria-current={if (router.segments().first() else "sentences") == section { "page" }} ...>
    children()
  </a>
}

// A screen's title and what it's for, with its buttons as the children.
pub view Heading(title: Str, about: Str, children: view()) {
  <title>"{isolated(title)} · Can We Say That Yet"</title>
  <header>
    <hgroup><h1>{title}</h1><p>{about}</p></hgroup>
    children()
  </header>
}
