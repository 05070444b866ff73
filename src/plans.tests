import test_tabs
import server/scenarios
import ./account { signed_in }
import ./main { play }

test "a new register has no plans" with scenarios, test_tabs {
  play(() => {
    expect signed_in("admin").open_tab("/").is_visible("There are no price plans yet.")
  })
}
