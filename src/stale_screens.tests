// Whatever a marketer presses, it was meant for the sentence that their screen showed.
import test_tabs { BrowserTab }
import server/scenarios { wait }
import ../share/readiness { Publication }
import ./main { play }
import ./registers { MixedStates }

with scenarios, test_tabs

type Press = publish | take_down | remove_label | delete | reword

// Each button that changes a true sentence, with each publication that it's offered for.
const offers: List<(Publication, Press)> = [
  (:draft, :publish), (:draft, :delete), (:draft, :reword),
  (:plain, :take_down), (:plain, :reword),
  (:labeled, :take_down), (:labeled, :remove_label), (:labeled, :reword),
]

fn make(tab: BrowserTab, press: Press) {
  match press {
    :publish => tab.click("Mark published: In sync.")
    :take_down => tab.click("Take down: In sync.")
    :remove_label => tab.click("Remove the label: In sync.")
    :delete => {
      tab.click("Delete")
      tab.click("Delete it")
    }
    :reword => {
      tab.click("Reword")
      tab.type("Sentence", "Half an idea")
      tab.click("Save")
    }
  }
}

test "no press changes a sentence if a colleague's change to it has overtaken the request" {
  set_time_limit(2m)
  play(() => {
    team = MixedStates().team
    for (shown, press) in offers {
      for publication in Publication.all {
        id = team.publish("In sync.", team.paid, [team.sync], publication: shown)
        tab = team.admin.open_tab("/sentences/{id}")
        tab.set_network(:late_request(2s))
        make(tab, press)

        // Mia marks it otherwise, or else rewords it.
        if publication == shown {
          team.reword(id, "Export it.", team.paid, [team.export])
        } else {
          team.mark(id, publication)
        }

        as_mia_left_it = team.sentence(id)
        wait(10s)
        expect team.sentence(id) == as_mia_left_it
        tab.close()
      }
    }
  })
}
