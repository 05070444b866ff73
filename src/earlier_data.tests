// The release before announcements saved these files. They hold the register AllAvailable, in
// which Paid was then called Team, after Search was withdrawn there and brought back.
import test_tabs { css }
import server/scenarios { TestClient, anonymous, checkpoint, wait }
import ./account { mailed_code, rename_self, signed_in }
import ./announcements { announce_withdrawal, march }
import ./corrections
import ./features
import ./history
import ./main { play, restart_on }
import ./reset
import ./stages { set_stage }

const before_announcements = embed "../test/before_announcements/"

// A test can't match a password that a real server has hashed.
fn with_new_password(name: Str) -> TestClient {
  since = checkpoint()
  anonymous().send(Server.reset.send_link("{name}@example.com"))
  anonymous().send(Server.reset.set_password(mailed_code(name, since), "a-password"))
  signed_in(name)
}

test "an earlier release's register opens with no announcements, and no mail about the past"
    with scenarios, test_tabs {
  play(() => {
    since = checkpoint()
    restart_on(before_announcements)
    wait(1m)
    expect since.outgoing_calls("MAIL").is_empty()

    (mia, eli) = (with_new_password("mia"), with_new_password("eli"))
    [export, search, _] = mia.send(Server.features.list()) else panic("expected three features")
    tab = mia.open_tab("/")
    expect tab.texts(css(".column-holds .words"))
      == ["Export anything.", "Search it.", "Sync for free.", "Export it."]
    expect tab.count(css(".due-date, .nav-count, .nav-soon")) == 0

    set_stage(eli, search.id, search.plans[1].plan_id, :withdrawn)
    announce_withdrawal(eli, export.id, [export.plans[0].plan_id], march(15))
    found = mia.send(Server.corrections.list())
    expect (found.overpromising + found.soon).map(it => Text(it.wording.text))
      == ["Search it.", "Export it."]
  })
}

test "an earlier release's entries keep their author's name when that's changed" with scenarios {
  play(() => {
    restart_on(before_announcements)
    mia = with_new_password("mia")
    entries = mia.send(Server.history.page("", "")).entries
    name = account.own_name(mia)
    expect entries.any(it => it.author == name) and entries.any(it => it.author != name)

    rename_self(mia, "Mia Chen")
    expect mia.send(Server.history.page("", "")).entries == entries.map(it => history.ListedEntry {
      ..it,
      author_now: if it.author == name { "Mia Chen" } else { none },
    })
  })
}
