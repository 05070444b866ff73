// The price plans.
import ../../src/plans
import ./layout { Layout }

view PlansScreen() at "/" in Layout {
  live listed = await Server.plans.list()

  <header>
    <h1>"Price plans"</h1>
    <button on.click={Server.sign_out("/")}>"Sign out"</button>
  </header>
  if @listed.is_empty() { <p class="empty">"There are no price plans yet."</p> }
  <ul class="list">
    for plan in @listed { <li>{plan.details.name}</li> }
  </ul>
}
