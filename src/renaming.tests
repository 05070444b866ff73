// Scenes in which people's names are changed. history.tests has what that does to the history.
import calls { Seen }
import tasks
import test_tabs { BrowserTab, css }
import server/scenarios { TestClient, anonymous, becomes_true, checkpoint, kill, start, wait }
import ./account { mailed_code, own_name, rename_self, signed_in }
import ./announcements { announce_withdrawal, dates_of, march }
import ./browsing { open_name, save_name }
import ./features { add_feature }
import ./main { play }
import ./people { Person, accepts, id_of, people_names }
import ./plans { add_plan }
import ./registers { AllAvailable, PeopleOnly }
import ./stages { set_stage }

with scenarios, test_tabs

fn everyone(admin: TestClient) -> List<Person> { admin.send(Server.people.list()) }

fn rename_as_admin(admin: TestClient, id: Str, name: Text) {
  person = everyone(admin).first_where(it => it.id == id) else panic("not listed")
  admin.send(Server.people.rename(id, Seen.of(person.name), name))
}

fn save_own(tab: BrowserTab, name: Str) {
  tab.type("Your name", name)
  tab.click("Change name")
}

test "the admin's new name shows at once, and lasts through a restart" {
  play(() => {
    team = PeopleOnly()
    tab = team.admin.open_tab("/account")
    expect tab.value("Your name") == "Admin"
    save_own(tab, "Ada Lovelace")
    expect tab.has_text(css(".me"), "Ada Lovelace") and tab.texts(css("h1")) == ["Ada Lovelace"]
    expect tab.value("Your name") == "Ada Lovelace"
    tab.visit("/people")
    expect tab.has_text(css("tr", showing: "admin@example.com"), "Ada Lovelace")

    (free, export) = (add_plan(team.admin, "Free"), add_feature(team.admin, "Export"))
    set_stage(team.admin, export, free, :available)
    tab.visit("/features/{export}")
    expect tab.texts(css(".byline"))[0].starts_with("Set by Ada Lovelace")

    kill()
    start([])
    me = signed_in("admin").send(Server.account.me())
    expect me.name == "Ada Lovelace" and me.role is :admin
    expect people_names(team.admin) == ["Ada Lovelace", "Mia", "Eli", "Vic", "Dan"]
  })
}

test "a viewer's new name reaches an open People, changes nothing else, and sends no mail" {
  play(() => {
    team = PeopleOnly()
    (people, before, since) = (team.admin.open_tab("/people"), everyone(team.admin), checkpoint())
    save_own(team.vic.open_tab("/account"), "Victoria")
    row = css("tr", showing: "vic@example.com")
    expect becomes_true(10s, () => people.has_text(row, "Victoria"))
    expect people.has_text(row, "Viewer")
    expect everyone(team.admin)
      == before.map(it => if it.name == "Vic" { Person { ..it, name: "Victoria" } } else { it })
    wait(1m)
    expect since.outgoing_calls("MAIL").is_empty()
  })
}

test "a name that's blank, too long or someone else's is refused, and stays in the form" {
  play(() => {
    team = PeopleOnly()
    tab = team.mia.open_tab("/account")
    unfit = "Enter a name of up to 100 characters."
    refusals: List<(Text, Text)> = [
      ("", unfit),
      ("   ", unfit),
      ("a".repeat(101), unfit),
      ("eli", "There's already one called Eli."),
      (" ELI ", "There's already one called Eli."),
      ("Dan", "There's already one called Dan."),
    ]

    for (name, message) in refusals {
      save_own(tab, name)
      expect tab.texts(css(".field-error")) == [message]
      expect tab.value("Your name") == name and own_name(team.mia) == "Mia"
    }

    allowed: List<Text> = ["MIA", "MIA", " MIA ", "a".repeat(100)]
    for name in allowed {
      save_own(tab, name)
      expect tab.count(css(".field-error, .form-error")) == 0 and own_name(team.mia) == name
    }
  })
}

test "of two people who take a name at once, one is refused and keeps their own" {
  play(() => {
    team = PeopleOnly()
    simulate(only: [], () => {
      replies = tasks.map_index(2, i => match i {
        0 => team.mia.post_call(Server.account.rename(Seen.of("Mia"), "Sam"))
        else => team.eli.post_call(Server.account.rename(Seen.of("Eli"), "sam"))
      })

      is_mias = replies[0].status() == 200
      expect replies.map(it => it.status()) == if is_mias { [200, 400] } else { [400, 200] }
      expect replies[if is_mias { 1 } else { 0 }].body.contains("There's already one called")
      expect people_names(team.admin)[1..3] == if is_mias { ["Sam", "Eli"] } else { ["Mia", "sam"] }
    })
  })
}

test "what someone entered, set and announced earlier is shown under their new name" {
  play(() => {
    AllAvailable { team, export_it, .. } = AllAvailable()
    announce_withdrawal(team.eli, team.export, [team.free], march(15))
    (sentence, feature) = (
      team.admin.open_tab("/sentences/{export_it}"),
      team.admin.open_tab("/features/{team.export}"),
    )
    rename_self(team.mia, "Mia Chen")
    rename_self(team.eli, "Elias")
    wait(5s)
    expect sentence.is_visible("About the Free plan. Entered by Mia Chen.")
    expect feature.texts(css(".byline")).map(it => Text(it.cut_text(" · ").0))
      == ["Set by Elias", "Announced by Elias", "Set by Elias", "Set by Elias"]
  })
}

test "an admin corrects an invitation's name, and its link still works" {
  play(() => {
    (team, since) = (PeopleOnly(), checkpoint())
    team.admin.send(Server.people.invite("Nroa", "nora@example.com", :engineer))
    code = mailed_code("nora", since)
    people = team.admin.open_tab("/people")
    open_name(people, "nora")
    expect people.value(css("dialog input")) == "Nroa"
    save_name(people, "mia")
    expect people.texts(css(".field-error")) == ["There's already one called Mia."]
    expect people.value(css("dialog input")) == "mia"
    save_name(people, "Nora")
    expect not people.is_visible("Save")
    expect people.has_text(css("tr", showing: "nora@example.com"), "Nora")
    wait(1m)
    expect since.outgoing_calls("MAIL").size == 1

    expect accepts(code)
    me = signed_in("nora").send(Server.account.me())
    expect me.name == "Nora" and me.role is :engineer
  })
}

test "an admin renames someone who's disabled, who still can't sign in, and then themselves" {
  play(() => {
    team = PeopleOnly()
    people = team.admin.open_tab("/people")
    open_name(people, "dan")
    save_name(people, "Daniel")
    expect people.has_text(css("tr", showing: "Daniel"), "Disabled")
    expect anonymous().send(Server.account.sign_in("dan@example.com", "a-password")) fails _

    people.click("Change admin@example.com")
    expect people.texts(css("[role=menuitem]")) == ["Change name…"]
    people.click("Change name…")
    expect people.value(css("dialog input")) == "Admin"
    save_name(people, "Ada")
    expect people_names(team.admin) == ["Ada", "Mia", "Eli", "Vic", "Daniel"]
  })
}

test "only an admin can change someone else's name, and a visitor can change none" {
  play(() => {
    team = PeopleOnly()
    before = everyone(team.admin)
    for person in before {
      call = Server.people.rename(person.id, Seen.of(person.name), "Zed")
      for client in [team.mia, team.eli, team.vic] {
        expect client.send(call) fails e and e.kind is :forbidden
      }

      expect anonymous().post_call(call).status() == 401
      expect anonymous().post_call(Server.account.rename(Seen.of(person.name), "Zed")).status()
        == 401
    }

    expect everyone(team.admin) == before
  })
}

test "an invitation that's been canceled can't be renamed, and leaves its names free" {
  play(() => {
    team = PeopleOnly()
    team.admin.send(Server.people.invite("Nroa", "nora@example.com", :engineer))
    id = id_of(team.admin, "nora")
    rename_as_admin(team.admin, id, "Nora")
    team.admin.send(Server.people.withdraw(id))
    expect team.admin.send(Server.people.rename(id, Seen.of("Nora"), "Norah")) fails e
      and e.kind is :not_found
    for name in ["Nroa", "Nora", "Norah"] { rename_self(team.vic, name) }
  })
}

test "a save is refused once if an admin has changed the name since the form was opened" {
  play(() => {
    team = PeopleOnly()
    tab = team.mia.open_tab("/account")

    // The screen hears of the change, or doesn't, and that's before the typing or after it.
    if each(false, true) { tab.set_network(:offline) }
    if each(false, true) { tab.type("Your name", "Mia C") }
    rename_as_admin(team.admin, id_of(team.admin, "mia"), "Mia Chen")
    wait(2s)
    save_own(tab, "Mia C.")
    tab.set_network(:ok)
    wait(10s)
    expect tab.count(css(".form-error")) == 1 and own_name(team.mia) == "Mia Chen"
    expect tab.is_visible("Present name: Mia Chen") and tab.value("Your name") == "Mia C."

    tab.click("Change name")
    expect tab.count(css(".form-error")) == 0 and own_name(team.mia) == "Mia C."
  })
}

test "an admin's save is refused once if the person has changed their own name meanwhile" {
  play(() => {
    team = PeopleOnly()
    people = team.admin.open_tab("/people")
    open_name(people, "mia")
    if each(false, true) { people.set_network(:offline) }
    rename_self(team.mia, "Mia Chen")
    wait(2s)
    save_name(people, "Mia C.")
    people.set_network(:ok)
    wait(10s)
    expect people.count(css(".form-error")) == 1 and own_name(team.mia) == "Mia Chen"
    expect people.is_visible("Present name: Mia Chen")
    expect people.value(css("dialog input")) == "Mia C."

    people.click("Save")
    expect own_name(team.mia) == "Mia C."
  })
}

test "a save whose reply is lost isn't mistaken for someone else's" {
  play(() => {
    team = PeopleOnly()
    tab = team.mia.open_tab("/account")
    tab.set_network(:lost_reply(1))
    save_own(tab, "Mia Chen")
    wait(10s)
    expect tab.count(css(".form-error")) == 0 and own_name(team.mia) == "Mia Chen"
    save_own(tab, "Mia C.")
    expect own_name(team.mia) == "Mia C."
  })
}

test "the longest name stays inside the navigation" {
  play(() => {
    admin = signed_in("admin")
    rename_self(admin, "W".repeat(100))
    tab = admin.open_tab("/account")
    tab.resize(1100, 700)
    expect not tab.overflows_horizontally(css(".me"))
      and not tab.overflows_horizontally(css("html"))
    expect not tab.bounding_box(css(".me")).overlaps(tab.bounding_box("Sign out"))
  })
}

test "a new name after “Announced by” stops a colleague's open screen only once" {
  play(() => {
    AllAvailable { team, .. } = AllAvailable()
    announce_withdrawal(team.eli, team.export, [team.free], march(15))
    tab = team.admin.open_tab("/features/{team.export}")
    rename_self(team.eli, "Elias")
    wait(5s)
    for expected in [some(march(15)), none] {
      tab.click("Call off on Free")
      tab.click("Call it off")
      expect dates_of(team.mia, team.export)[0] == expected
    }
  })
}
