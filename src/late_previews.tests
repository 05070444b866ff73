// Scenes in which an engineer opens a dialog with no connection, so that its preview is late.
import test_tabs { css }
import server/scenarios { wait }
import ./main { play }
import ./registers { TwoPublished }

with scenarios, test_tabs

table Dialog | opener: Str              | confirmer: Str {
  withdraw   | "Withdraw…"              | "Withdraw it"
  announce   | "Announce a withdrawal…" | "Announce it"
}

test "a dialog offers nothing but Cancel until its preview has come" {
  play(() => {
    (team, dialog) = (TwoPublished().team, each(Dialog.all))
    (tab, entries) = (team.eli.open_tab("/features/{team.export}"), team.entries())
    tab.set_network(:offline)
    tab.click(dialog.opener)
    expect tab.is_visible("Checking the sentences…") and not tab.is_visible(dialog.confirmer)

    is_canceled = each(true, false)
    if is_canceled { tab.click("Cancel") }
    expect tab.count(css("dialog")) == if is_canceled { 0 } else { 1 }
    tab.set_network(:ok)
    wait(10s)
    expect team.entries() == entries
    expect tab.texts(css("dialog .words")) == if is_canceled { [] } else { ["Export it."] }
    expect tab.is_visible(dialog.confirmer) == not is_canceled
  })
}
