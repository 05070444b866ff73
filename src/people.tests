import test_tabs
import server/scenarios { TestClient, anonymous, checkpoint, kill, start }
import ./account { mailed_code, signed_in }
import ./browsing { change_person }
import ./main { play }
import ./people
import ./reset
import ../share/roles { Role }

// Returns someone who has accepted the admin's invitation, and their account's id.
pub fn invited(name: Str, role: Role = :viewer) -> (TestClient, Text) {
  admin = signed_in("admin")
  expect accepts(send_invitation(admin, name, role))
  (signed_in(name), id_of(admin, name))
}

// Returns the code in the link that they're mailed.
pub fn send_invitation(sender: TestClient, name: Str, role: Role) -> Text {
  since = checkpoint()
  sender.send(Server.people.invite(name, "{name.lower_ascii()}@example.com", role))
  mailed_code(name, since)
}

// Uses an invitation's link, and returns whether it worked.
pub fn accepts(code: Str) -> Bool {
  anonymous().send(Server.reset.set_password(code, "a-password")) succeeds
}

pub fn people_names(staff: TestClient) -> List<Text> {
  staff.send(Server.people.list()).map(it => it.name)
}

pub fn id_of(staff: TestClient, name: Str) -> Text {
  everyone = staff.send(Server.people.list())
  copy (everyone.first_where(it => it.email == "{name.lower_ascii()}@example.com")
    else panic("not listed")).id
}

test "an admin invites an engineer, makes them a marketer, and disables them"
    with scenarios, test_tabs {
  play(() => {
    (office, since) = (signed_in("admin").open_tab("/people"), checkpoint())
    office.click("Invite someone")
    office.type("Their name", "ann")
    office.type("Their email", "ann@example.com")
    office.click("Engineer")
    office.click("Invite")
    expect accepts(mailed_code("ann", since))

    ann = signed_in("ann")
    expect ann.send(Server.account.me()).duties == [:features]
    change_person(office, "ann", "Make marketer")
    expect ann.send(Server.account.me()).duties == [:sentences]
    change_person(office, "ann", "Disable")
    expect ann.send(Server.account.me()) fails e and e.kind is :signed_out
  })
}

test "only an admin can invite someone, give a role or disable an account" with scenarios {
  play(() => {
    ((ann, ann_id), (_, bo_id)) =
      (invited("ann", each(:viewer, :marketer, :engineer)), invited("bo"))
    for call in [
      Server.people.invite("cy", "cy@example.com", :engineer),
      Server.people.set_role(ann_id, :engineer),
      Server.people.set_disabled(bo_id, true),
    ] {
      expect ann.send(call) fails e and e.kind is :forbidden
    }
  })
}

test "an admin can disable another, even the first, but not themselves" with scenarios {
  play(() => {
    ((ann, ann_id), first) = (invited("ann", :admin), signed_in("admin"))
    ann.send(Server.people.set_disabled(id_of(ann, "admin"), true))
    expect first.send(Server.people.list()) fails e and e.kind is :signed_out
    expect ann.send(Server.people.set_disabled(ann_id, true)) fails e and e.kind is :forbidden
  })
}

test "nobody is invited under the name of someone else, even one who has left" with scenarios {
  play(() => {
    ((_, mia_id), admin) = (invited("mia", :marketer), signed_in("admin"))
    admin.send(Server.people.set_disabled(mia_id, each(false, true)))
    since = checkpoint()
    expect admin.send(
      Server.people.invite(each("mia", "Mia "), "other@example.com", :marketer)
    ) fails e and e.message == "There's already one called mia."
    expect admin.send(Server.people.list()).size == 2
    scenarios.wait(1m)
    expect since.outgoing_calls("MAIL other@example.com").is_empty()
  })
}

test "an invitation can be sent again under any free name, and its old one is then free"
    with scenarios {
  play(() => {
    admin = signed_in("admin")
    for name in ["Ann", "Ann", "Anne"] {
      admin.send(Server.people.invite(name, "ann@example.com", :viewer))
    }

    admin.send(Server.people.invite("Ann", "other@example.com", :viewer))
    expect people_names(admin) == ["Admin", "Anne", "Ann"]
  })
}

test "each admin that the settings add has a name of their own" with scenarios {
  play(() => {
    for name in ["second", "third"] {
      kill()
      start(["ADMIN_EMAIL={name}@example.com"])
    }

    expect people_names(signed_in("third")) == ["Admin", "Admin 2", "Admin 3"]
  })
}
