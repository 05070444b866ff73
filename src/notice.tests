// The register that the scenes about announced withdrawals start with.
import ./launch { Launch }
import ./team { Team }

// It's 1 March 2027, and the product is Launch's, in which the plan Team is `team.paid`.
//
//     A  "Export it."        published on Free  Export and Sync
//     B  "Sync for free."    published on Free  Sync
//     C  "Search it."        published on Team  Search
//     D  "Export anything."  a draft on Free    Export
pub data Notice { team: Team, enterprise: Text, a: Text, b: Text, c: Text, d: Text }

pub fn Notice.new() -> Notice {
  Launch { team, enterprise, export_it, sync_for_free } = Launch()
  c = team.publish("Search it.", team.paid, [team.search])
  d = team.write("Export anything.", team.free, [team.export])
  Notice { team, enterprise, a: export_it, b: sync_for_free, c, d }
}
