// The registers that scenes start with. Choose by what your scene needs:
//
//     PeopleOnly     someone in each role, and no plans or features
//     MixedStates    features in every state, and no sentences
//     TwoPublished   two published sentences, each of which relies on one feature
//     AllAvailable   prices, a third plan, a draft, and a sentence that relies on two features
import server/scenarios { TestClient }
import ./account { rename_self, signed_in }
import ./people { invited }
import ./plans { add_plan }
import ./stages { set_stage }
import ./team { Team }

// Mia is a marketer, Eli an engineer, Vic a viewer and Dan a marketer who's disabled.
pub data PeopleOnly { admin: TestClient, mia: TestClient, eli: TestClient, vic: TestClient }

pub fn PeopleOnly.new() -> PeopleOnly {
  admin = signed_in("admin")
  ((mia, _), (eli, _), (vic, _), (_, dan_id)) = (
    invited("Mia", :marketer),
    invited("Eli", :engineer),
    invited("Vic"),
    invited("Dan", :marketer),
  )
  admin.send(Server.people.set_disabled(dan_id, true))
  PeopleOnly { admin, mia, eli, vic }
}

//             Free       Paid
//     Sync    available  available
//     Export  planned    available
//     Search  withdrawn  in trial
pub data MixedStates { team: Team }

pub fn MixedStates.new() -> MixedStates {
  team = Team()
  set_stage(team.eli, team.sync, team.free, :available)
  set_stage(team.eli, team.sync, team.paid, :available)
  set_stage(team.eli, team.export, team.paid, :available)
  set_stage(team.eli, team.search, team.free, :withdrawn)
  set_stage(team.eli, team.search, team.paid, :trial)
  MixedStates { team }
}

// This is MixedStates with Export available on Free, and with capitals in Mia's and Eli's names.
//
//     "Sync it."    published on Free  Sync
//     "Export it."  published on Free  Export
pub data TwoPublished { team: Team, sync_it: Text, export_it: Text }

pub fn TwoPublished.new() -> TwoPublished {
  team = MixedStates().team
  rename_self(team.mia, "Mia")
  rename_self(team.eli, "Eli")
  set_stage(team.eli, team.export, team.free, :available)
  sync_it = team.publish("Sync it.", team.free, [team.sync])
  export_it = team.publish("Export it.", team.free, [team.export])
  TwoPublished { team, sync_it, export_it }
}

// Every feature is available on Free ($0), Paid ($20) and Enterprise (no price).
//
//     "Export it."        published on Free  Export and Sync
//     "Sync for free."    published on Free  Sync
//     "Search it."        published on Paid  Search
//     "Export anything."  a draft on Free    Export
pub data AllAvailable {
  team: Team,
  enterprise: Text,
  export_it: Text,
  sync_for_free: Text,
  search_it: Text,
  draft: Text,
}

pub fn AllAvailable.new() -> AllAvailable {
  team = Team(free_price: "$0", paid_price: "$20")
  enterprise = add_plan(team.admin, "Enterprise")
  for feature_id in [team.export, team.search, team.sync] {
    for plan_id in [team.free, team.paid, enterprise] {
      set_stage(team.eli, feature_id, plan_id, :available)
    }
  }

  export_it = team.publish("Export it.", team.free, [team.export, team.sync])
  sync_for_free = team.publish("Sync for free.", team.free, [team.sync])
  search_it = team.publish("Search it.", team.paid, [team.search])
  draft = team.write("Export anything.", team.free, [team.export])
  AllAvailable { team, enterprise, export_it, sync_for_free, search_it, draft }
}
