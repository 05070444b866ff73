// What the board shows until there's a sentence.
import ../../src/account { Me }
import ../../src/features
import ../../src/plans
import ../../src/sample

pub view FirstSteps(me: Me) {
  live all_plans = Server.plans.list()
  live all_features = Server.features.list()

  has_plans = (@all_plans else return).size > 0
  has_features = (@all_features else return).size > 0

  <div class="tiles">
    <Step title="1. Add the price plans" href="/plans" is_done={has_plans}>
      "An admin lists the plans that the landing page sells."
    </Step>
    <Step title="2. List the features" href="/features" is_done={has_features}>
      "Engineers say what state each one is in, on every plan."
    </Step>
    <Step title="3. Write the sentences" href="/sentences/new" is_done={false}>
      "Marketers enter what they want to say, and learn whether they can."
    </Step>
  </div>
  if me.duties.has(:plans) and not has_plans and not has_features {
    <div class="empty">
      <p>"Just looking? Fill the register with an imaginary startup's promises."</p>
      <button on.click={await Server.sample.load()}>"Load the sample"</button>
    </div>
  }
}

view Step(title: Str, is_done: Bool, children: view(), ...a) {
  <div class="card titled step">
    <a ...>{title}</a>
    <small>children()</small>
    if is_done { <span class="badge success">"Done"</span> }
  </div>
}
