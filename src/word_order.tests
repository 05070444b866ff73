// Scenes in a real browser, with names that are written from right to left or that turn the text.
import test_tabs { css }
import server/scenarios { wait }
import ./account { rename_self, signed_in }
import ./earlier_names { start_on_earlier_names }
import ./main { play }
import ./stages { set_stage }
import ./startup { Startup }

with scenarios, test_tabs

test "the time comes whole after a Hebrew name" {
  play(() => {
    team = Startup().team
    set_stage(team.eli, team.export, team.free, :trial)
    wait(5m)
    tab = team.mia.open_tab("/features/{team.export}")
    (byline, time) = (".on-plan:first-child .byline", ".on-plan:first-child .byline time")
    usual = tab.bounding_box(css(time))

    rename_self(team.eli, "שרה")
    wait(5s)
    expect tab.texts(css(byline)) == ["Set by שרה · 5 minutes ago"]

    // If the 5 were drawn before the name, the time would reach across both.
    expect (tab.bounding_box(css(time)).width - usual.width).abs() < 1.0
  })
}

test "an entry that was made under a name with an override reads from left to right" {
  play(() => {
    start_on_earlier_names()
    mia = signed_in("mia")
    tab = mia.open_tab("/history")
    for name in ["mia\u{202e}", "Mia Chen"] {
      rename_self(mia, name)
      wait(5s)
      expect tab.texts(css(".summary"))[0].ends_with(" took down “Export it.”")

      // Drawn backward, the sentence would come straight after the name.
      entry = ".history li:first-child"
      before = tab.bounding_boxes(css("{entry} .summary > :not(a)"))
      subject = tab.bounding_box(css("{entry} a"))
      expect before.all(it => it.x + it.width + 50.0 < subject.x)
    }
  })
}
