// What becomes of an admin's invitations when they're disabled or demoted.
import tasks
import test_tabs { css }
import server/scenarios { TestClient, anonymous, checkpoint, kill, start, wait }
import ../share/roles { Role }
import ./account { mailed_code, own_name, signed_in }
import ./main { play }
import ./people { id_of, invited }
import ./reset

with scenarios, test_tabs

// Returns the code in the link that they're mailed.
fn invite(sender: TestClient, name: Str, role: Role) -> Text {
  since = checkpoint()
  sender.send(Server.people.invite(name, "{name.lower_ascii()}@example.com", role))
  mailed_code(name, since)
}

fn accepts(code: Str) -> Bool {
  anonymous().send(Server.reset.set_password(code, "a-password")) succeeds
}

fn names(admin: TestClient) -> List<Text> { admin.send(Server.people.list()).map(it => it.name) }

test "People shows who last sent each waiting invitation, by their present name" {
  play(() => {
    (admin, (bo, _)) = (signed_in("admin"), invited("Bo", :admin))
    for name in ["Rob", "Nora"] { _ = invite(bo, name, :viewer) }
    expect accepts(invite(bo, "Pat", :viewer))
    _ = invite(admin, "Nora", :viewer)
    people = admin.open_tab("/people")
    expect people.texts(css("tr .badge")) == ["Invited by Admin", "Invited by Bo"]
    expect people.has_text(css("tr", showing: "rob@example.com"), "Invited by Bo")

    account.rename_self(bo, "Bo Li")
    wait(5s)
    expect people.has_text(css("tr", showing: "rob@example.com"), "Invited by Bo Li")
  })
}

test "disabling or demoting an admin cancels their waiting invitations for good" {
  play(() => {
    (admin, (bo, _)) = (signed_in("admin"), invited("Bo", :admin))
    rob = invite(bo, "Rob", :admin)
    _ = invite(bo, "Nora", :viewer)
    expect accepts(invite(bo, "Pat", :viewer))
    nora = invite(admin, "Nora", :viewer)
    kill()
    start([])

    (removal, restoral) = each(("Disable", "Enable"), ("Make marketer", "Make admin"))
    (people, since) = (admin.open_tab("/people"), checkpoint())
    people.click("Change bo@example.com")
    people.click(removal)
    expect names(admin) == ["Admin", "Bo", "Nora", "Pat"]
    expect not people.has_text(css("table"), "Rob") and not accepts(rob)
    anonymous().send(Server.reset.send_link("rob@example.com"))
    wait(1m)
    expect since.outgoing_calls("MAIL").is_empty()
    expect own_name(signed_in("pat")) == "Pat" and accepts(nora)

    people.click("Change bo@example.com")
    people.click(restoral)
    expect not accepts(rob)
    expect accepts(invite(admin, "Rob", :admin)) and own_name(signed_in("rob")) == "Rob"
  })
}

fn remove(admin: TestClient, id: Str, is_demoted: Bool) -> Int {
  call = if is_demoted {
    Server.people.set_role(id, :marketer)
  } else {
    Server.people.set_disabled(id, true)
  }

  admin.post_call(call).status()
}

test "a link that's used as its sender is removed either works first, or is gone" {
  play(() => {
    (admin, (bo, bo_id)) = (signed_in("admin"), invited("Bo", :admin))
    (code, is_demoted) = (invite(bo, "Rob", :admin), each(false, true))

    // Hashing a password takes a while, so without a wait the removal would always come first.
    delay = each(0ms, 5ms, 1s)
    simulate(only: [], () => {
      outcomes = tasks.map_index(2, i => {
        if i == 0 { return accepts(code) }
        wait(delay)
        remove(admin, bo_id, is_demoted) == 200
      })

      rob = admin.send(Server.people.list()).first_where(it => it.name == "Rob")
      expect outcomes[1]
      expect rob.map(it => (it.role, it.is_invited))
        == if outcomes[0] { some((Role.admin, false)) } else { none }
    })
  })
}

test "an invitation that's sent as its sender is removed isn't left waiting" {
  play(() => {
    (admin, (bo, bo_id)) = (signed_in("admin"), invited("Bo", :admin))
    is_demoted = each(false, true)
    simulate(only: [], () => {
      statuses = tasks.map_index(2, i => match i {
        0 => bo.post_call(Server.people.invite("Rob", "rob@example.com", :admin)).status()
        else => remove(admin, bo_id, is_demoted)
      })

      expect statuses[0] == 200 or statuses[0] == if is_demoted { 403 } else { 401 }
      expect statuses[1] == 200 and names(admin) == ["Admin", "Bo"]
    })
  })
}
