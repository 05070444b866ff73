// The register that the scenes about announced withdrawals start with.
import calls { Seen }
import test_tabs { BrowserTab }
import time
import server/scenarios { TestClient, wait }
import ./announcements { Preview }
import ./features
import ./launch { Launch }
import ./team { Team }

// It's 1 March 2027, and the product is Launch's, in which the plan Team is `team.paid`.
//
//     A  "Export it."        published on Free  Export and Sync
//     B  "Sync for free."    published on Free  Sync
//     C  "Search it."        published on Team  Search
//     D  "Export anything."  a draft on Free    Export
pub data Notice { team: Team, enterprise: Text, a: Text, b: Text, c: Text, d: Text }

pub fn Notice.new() -> Notice {
  Launch { team, enterprise, export_it, sync_for_free } = Launch()
  c = team.publish("Search it.", team.paid, [team.search])
  d = team.write("Export anything.", team.free, [team.export])
  Notice { team, enterprise, a: export_it, b: sync_for_free, c, d }
}

pub fn march(day: Int) -> time.Date { time.Date.of(2027, 3, day) else panic("no such day") }

pub fn shown_to(client: TestClient, feature_id: Str, plan_ids: List<Text>) -> Seen<Preview> {
  Seen.of(client.send(Server.announcements.preview(feature_id, plan_ids)))
}

pub fn announce(
  client: TestClient,
  feature_id: Str,
  plan_ids: List<Text>,
  date: time.Date,
  note: Str = "",
) {
  client.send(Server.announcements.announce(shown_to(client, feature_id, plan_ids), date, note))
}

pub fn call_off(client: TestClient, feature_id: Str, plan_id: Str) {
  shown =
    shown_to(client, feature_id, [plan_id]).value.plans[0].announced else panic("there's none")
  client.send(Server.announcements.call_off(feature_id, plan_id, Seen.of(shown)))
}

// Returns the date that's announced for a feature on each plan.
pub fn dates_of(team: Team, feature_id: Str) -> List<time.Date?> {
  team.mia.send(Server.features.one(feature_id)).plans.map(it => it.announced?.date)
}

pub fn latest_entry(team: Team) -> Text {
  entry = team.entries()[0]
  "{entry.author} {entry.action} {entry.subject}. {entry.detail}"
}

// A tab that's offline hears of no changes. Once it's back, it sends the press as it was made.
pub fn press_and_reconnect(tab: BrowserTab, label: Str) {
  tab.click(label)
  tab.set_network(:ok)
  wait(10s)
}
