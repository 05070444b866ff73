// The price plans.
import ../../src/plans
import ./layout { Heading, Shell }

view PlansScreen() at "/" in Shell {
  live listed = await Server.plans.list()

  <Heading title="Price plans" about="Each sentence describes one of these."/>
  if @listed.is_empty() { <p class="empty">"There are no price plans yet."</p> }
  <ul class="list">
    for plan in @listed { <li>{plan.details.name}</li> }
  </ul>
}
