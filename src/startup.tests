// The register that the scenes about odd typing, names and invitations start with.
import ./account { rename_self }
import ./stages { set_stage }
import ./team { Team }

// The people are Admin, Mia and Eli. On Free, Sync and Export are available, and Search is
// withdrawn. "Sync it." relies on Sync, "Export it." on Export, and both are published on Free.
pub data Startup { team: Team, sync_it: Text, export_it: Text }

pub fn Startup.new() -> Startup {
  team = Team()
  rename_self(team.mia, "Mia")
  rename_self(team.eli, "Eli")
  set_stage(team.eli, team.export, team.free, :available)
  sync_it = team.publish("Sync it.", team.free, [team.sync])
  export_it = team.publish("Export it.", team.free, [team.export])
  Startup { team, sync_it, export_it }
}
