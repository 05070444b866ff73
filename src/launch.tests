// A product that has launched, for the scenes about what's already on the landing page.
import ./account { signed_in }
import ./features { add_feature }
import ./people { invited }
import ./plans { PlanDetails }
import ./stages { set_stage }
import ./team { Team }

// The plans are Free ($0), Team ($20), which is `team.paid`, and Enterprise (no price). Export,
// Search and Sync are available on all three. Two sentences are published on Free: "Export it.",
// which relies on Export and Sync, and then "Sync for free.", which relies on Sync.
pub data Launch { team: Team, enterprise: Text, export_it: Text, sync_for_free: Text }

pub fn Launch.new() -> Launch {
  (admin, (mia, _), (eli, _)) =
    (signed_in("admin"), invited("mia", :marketer), invited("eli", :engineer))
  free = admin.send(Server.plans.add(PlanDetails { name: "Free", price: "$0" }))
  paid = admin.send(Server.plans.add(PlanDetails { name: "Team", price: "$20" }))
  enterprise = admin.send(Server.plans.add(PlanDetails { name: "Enterprise", price: "" }))
  (export, search, sync) =
    (add_feature(eli, "Export"), add_feature(eli, "Search"), add_feature(eli, "Sync"))
  for feature_id in [export, search, sync] {
    for plan_id in [free, paid, enterprise] { set_stage(eli, feature_id, plan_id, :available) }
  }

  team = Team { admin, mia, eli, free, paid, sync, export, search }
  export_it = team.publish("Export it.", free, [export, sync])
  sync_for_free = team.publish("Sync for free.", free, [sync])
  Launch { team, enterprise, export_it, sync_for_free }
}
