// The page. Each screen is a view with an address. To add one, write it in a file of its own and
// import that file here.
import calls { CallError }
import site
import ../../src/publishing
import ./copier { BrowserCopier, Copier }
import ./layout { Layout }
import ./account_screen
import ./board_screen
import ./corrections_screen
import ./feature_screen
import ./features_screen
import ./history_screen
import ./landing_page_screen
import ./people_screen
import ./plans_screen
import ./reset_screens
import ./sentence_forms
import ./sentence_screen
import ./sign_in { Welcome }

// A screen can be out of date, and what's copied from here is pasted for customers to read. So it's
// only ever the text that the server has sent since the press.
claim before Copier.write(text) { Server.publishing.supported_text() returned some(text) }
claim never uses Clipboard.write except [BrowserCopier.write]

with Copier = BrowserCopier {}

// The page's settings, which an ordinary app leaves as they are.
const config = site.Config {}

// This takes a screen's place if there's no such address, or if a query that the screen awaits is
// refused.
view ErrorPage(error: CallError) at else in Layout {
  // If a session has just ended, the layout is already offering a sign-in.
  if error.kind is :signed_out and not Server.session_ended {
    <Welcome/>
  } else {
    <main class="flow narrow">
      <h1>{error.message}</h1>
      <a href="/">"Go to the register"</a>
    </main>
  }
}
