// What becomes of an admin's invitations when they're disabled or demoted.
import tasks
import test_tabs { css }
import server/scenarios { TestClient, anonymous, checkpoint, kill, start, wait }
import ../share/roles { Role }
import ./account { own_name, signed_in }
import ./browsing { change_person, open_name, save_name }
import ./main { play }
import ./people { accepts, id_of, invited, people_names, send_invitation }
import ./registers { TwoPublished }
import ./reset

with scenarios, test_tabs

test "People shows who last sent each waiting invitation, by their present name" {
  play(() => {
    (admin, (bo, _)) = (signed_in("admin"), invited("Bo", :admin))
    for name in ["Rob", "Nora"] { _ = send_invitation(bo, name, :viewer) }
    expect accepts(send_invitation(bo, "Pat", :viewer))
    _ = send_invitation(admin, "Nora", :viewer)
    people = admin.open_tab("/people")
    expect people.texts(css("tr .badge")) == ["Invited by Admin", "Invited by Bo"]
    expect people.has_text(css("tr", showing: "rob@example.com"), "Invited by Bo")

    account.rename_self(bo, "Bo Li")
    wait(5s)
    expect people.has_text(css("tr", showing: "rob@example.com"), "Invited by Bo Li")
  })
}

test "disabling or demoting an admin cancels their waiting invitations for good" {
  play(() => {
    (admin, (bo, _)) = (signed_in("admin"), invited("Bo", :admin))
    rob = send_invitation(bo, "Rob", :admin)
    _ = send_invitation(bo, "Nora", :viewer)
    expect accepts(send_invitation(bo, "Pat", :viewer))
    nora = send_invitation(admin, "Nora", :viewer)
    kill()
    start([])

    (removal, restoral) = each(("Disable", "Enable"), ("Make marketer", "Make admin"))
    (people, since) = (admin.open_tab("/people"), checkpoint())
    change_person(people, "bo", removal)
    expect people_names(admin) == ["Admin", "Bo", "Nora", "Pat"]
    expect not people.has_text(css("table"), "Rob") and not accepts(rob)
    anonymous().send(Server.reset.send_link("rob@example.com"))
    wait(1m)
    expect since.outgoing_calls("MAIL").is_empty()
    expect own_name(signed_in("pat")) == "Pat" and accepts(nora)

    change_person(people, "bo", restoral)
    expect not accepts(rob)
    expect accepts(send_invitation(admin, "Rob", :admin)) and own_name(signed_in("rob")) == "Rob"
  })
}

test "inviting someone again under a name that's taken leaves their first invitation as it was" {
  play(() => {
    (admin, (bo, _)) = (TwoPublished().team.admin, invited("Bo", :admin))
    code = send_invitation(bo, "Nora", :viewer)
    since = checkpoint()
    expect admin.send(Server.people.invite("Mia", "nora@example.com", :admin)) fails e
      and e.message == "There's already one called Mia."
    wait(1m)
    expect since.outgoing_calls("MAIL").is_empty()

    (people, row) = (admin.open_tab("/people"), css("tr", showing: "nora@example.com"))
    expect ["Nora", "Viewer", "Invited by Bo"].all(it => people.has_text(row, it))
    expect accepts(code) and signed_in("nora").send(Server.account.me()).role is :viewer
  })
}

test "an invitation keeps its sender when another admin changes its role and its name" {
  play(() => {
    (admin, (bo, _)) = (TwoPublished().team.admin, invited("Bo", :admin))
    code = send_invitation(bo, "Nora", :viewer)
    (people, row) = (admin.open_tab("/people"), css("tr", showing: "nora@example.com"))
    change_person(people, "nora", "Make marketer")
    open_name(people, "nora")
    save_name(people, "Nora Lee")
    expect ["Nora Lee", "Marketer", "Invited by Bo"].all(it => people.has_text(row, it))

    change_person(people, "bo", "Disable")
    expect people.count(row) == 0 and not accepts(code)
  })
}

fn remove(admin: TestClient, id: Str, is_demoted: Bool) -> Int {
  call = if is_demoted {
    Server.people.set_role(id, :marketer)
  } else {
    Server.people.set_disabled(id, true)
  }

  admin.post_call(call).status()
}

test "a link that's used as its sender is removed either works first, or is gone" {
  play(() => {
    (admin, (bo, bo_id)) = (signed_in("admin"), invited("Bo", :admin))
    (code, is_demoted) = (send_invitation(bo, "Rob", :admin), each(false, true))
    simulate(only: [], () => {
      outcomes = tasks.map_index(2, i => match i {
        0 => accepts(code)
        else => remove(admin, bo_id, is_demoted) == 200
      })

      rob = admin.send(Server.people.list()).first_where(it => it.name == "Rob")
      expect outcomes[1]
      expect rob.map(it => (it.role, it.is_invited))
        == if outcomes[0] { some((Role.admin, false)) } else { none }
    })
  })
}

test "an invitation that's sent as its sender is removed isn't left waiting" {
  play(() => {
    (admin, (bo, bo_id)) = (signed_in("admin"), invited("Bo", :admin))
    is_demoted = each(false, true)
    simulate(only: [], () => {
      statuses = tasks.map_index(2, i => match i {
        0 => bo.post_call(Server.people.invite("Rob", "rob@example.com", :admin)).status()
        else => remove(admin, bo_id, is_demoted)
      })

      expect statuses[0] == 200 or statuses[0] == if is_demoted { 403 } else { 401 }
      expect statuses[1] == 200 and people_names(admin) == ["Admin", "Bo"]
    })
  })
}

// ## Against a plain model
// Admin does all the managing. Bo and Cy have accepted, and begin as admins.

type Sender = admin | bo | cy
type Guest = rob | nora

type Step =
  | invite(Sender, Guest, Role)
  | accept(Guest)
  | cancel(Guest)
  | disable_guest(Guest)
  | set_role(Sender, Role)
  | set_disabled(Sender, Bool)
  | restart

type Steps = List<Step> where it.size <= 10

data Standing { role: Role = :admin, is_disabled: Bool = false }
data Waiting { sender: Sender, is_disabled: Bool = false }

// `codes` has the latest that each guest was mailed, whether or not it still works.
data Model {
  senders: List<Standing> = List.filled(3, Standing {}),
  waiting: Map<Guest, Waiting> = Map(),
  joined: List<Guest> = [],
  codes: Map<Guest, Text> = Map(),
}

fn Model.take_step(edit self, admin: TestClient, step: Step) {
  match step {
    :invite(sender, guest, role) => {
      may_invite = @senders[Int(sender)] == Standing {}
        and not @joined.has(guest)
        and @waiting.get(guest)?.is_disabled != true
      if not may_invite { return }
      @codes[guest] = send_invitation(signed_in(sender.name), guest.name, role)
      @waiting[guest] = Waiting { sender }
    }
    :accept(guest) => {
      is_accepted = accepts(@codes.get(guest) else return)
      expect is_accepted == (@waiting.get(guest)?.is_disabled == false)
      if is_accepted {
        _ = @waiting.swap_remove(guest)
        @joined.push(guest)
      }
    }
    :cancel(guest) => if @waiting.swap_remove(guest) is not none {
      admin.send(Server.people.withdraw(id_of(admin, guest.name)))
    }
    :disable_guest(guest) => if edit @waiting.get(guest) is some(invitation) {
      admin.send(Server.people.set_disabled(id_of(admin, guest.name), true))
      invitation.is_disabled = true
    }
    :set_role(sender, role) => if sender is not :admin {
      admin.send(Server.people.set_role(id_of(admin, sender.name), role))
      @senders[Int(sender)].role = role
      if role is not :admin { @waiting.retain((_, it) => it.sender != sender) }
    }
    :set_disabled(sender, is_disabled) => if sender is not :admin {
      admin.send(Server.people.set_disabled(id_of(admin, sender.name), is_disabled))
      @senders[Int(sender)].is_disabled = is_disabled
      if is_disabled { @waiting.retain((_, it) => it.sender != sender) }
    }
    :restart => {
      wait(1s)  // A mail that's cut off by a crash may be sent again, with a new code.
      kill()
      start([])
    }
  }
}

fn Model.compare(self, admin: TestClient) {
  listed = admin.send(Server.people.list())
  for guest in Guest.all {
    found = listed.first_where(it => it.name == guest.name)
    expect found?.is_invited
      == if @waiting.has(guest) { true } else if @joined.has(guest) { false } else { none }
    expect found?.invited_by.map(it => it.lower_ascii())
      == @waiting.get(guest).map(it => Text(it.sender.name))
  }
}

test "a link works just until it's used or canceled, or its sender is removed" (steps: Steps) {
  set_time_limit(2m)
  play(() => {
    (admin, _, _) = (signed_in("admin"), invited("bo", :admin), invited("cy", :admin))
    opening: List<Step> = [:invite(:bo, :rob, :admin), :invite(:cy, :nora, :viewer)]
    ending: List<Step> = [:accept(:rob), :accept(:nora)]
    var model = Model {}
    for step in opening + steps + ending {
      model.take_step(admin, step)
      model.compare(admin)
    }
  })
}
