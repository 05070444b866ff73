import server/scenarios { TestClient, kill, start, wait }
import ./account { signed_in }
import ./corrections
import ./main { play }
import ./people { invited }
import ./plans
import ./publishing
import ./registers { AllAvailable }
import ./sentences
import ./stages { set_stage, stages_of }

with scenarios

// A scene starts on 1 March 2027.
pub fn march(day: Int) -> time.Date { time.Date.of(2027, 3, day) else panic("no such day") }

pub fn shown_to(client: TestClient, feature_id: Str, plan_ids: List<Text>) -> Seen<Preview> {
  Seen.of(client.send(Server.announcements.preview(feature_id, plan_ids)))
}

pub fn announce_withdrawal(
  client: TestClient,
  feature_id: Str,
  plan_ids: List<Text>,
  date: time.Date,
  note: Str = "",
) {
  client.send(Server.announcements.announce(shown_to(client, feature_id, plan_ids), date, note))
}

pub fn call_off_withdrawal(client: TestClient, feature_id: Str, plan_id: Str) {
  shown =
    shown_to(client, feature_id, [plan_id]).value.plans[0].announced else panic("there's none")
  client.send(Server.announcements.call_off(feature_id, plan_id, Seen.of(shown)))
}

// Returns the date that's announced for a feature on each plan.
pub fn dates_of(client: TestClient, feature_id: Str) -> List<time.Date?> {
  client.send(Server.features.one(feature_id)).plans.map(it => it.announced?.date)
}

test "an announcement shows what relies on it, adds one entry, and changes nothing else" {
  play(() => {
    AllAvailable { team, export_it, .. } = AllAvailable()
    (text, entries) = (team.mia.send(Server.publishing.supported_text()), team.entries())
    plan_ids: List<Text> = [team.free, team.paid]
    expect shown_to(team.eli, team.export, plan_ids).value.relying
      == [Relying { id: export_it, text: "Export it.", plan_id: team.free, plan_name: "Free" }]

    for _ in 0..2 {
      announce_withdrawal(team.eli, team.export, plan_ids, march(15), note: "Too costly to run.")
      expect team.entries()[1..] == entries
      expect team.latest_entry()
        == "eli announced the withdrawal of Export. Free: 15 March 2027. Paid: 15 March 2027. “Too costly to run.”"
    }

    for days in [0h, 720h] {
      wait(days)
      mia = signed_in("mia")
      expect mia.send(Server.features.one(team.export)).plans.map(it => it.announced?.date)
        == [march(15), march(15), none]
      expect stages_of(mia, team.export) == [:available, :available, :available]
      expect mia.send(Server.sentences.list()).map(it => it.verdict) == [:holds; 4]
      expect mia.send(Server.publishing.supported_text()) == text
      expect mia.send(Server.corrections.count()) == 0
    }
  })
}

test "replacing and calling off go plan by plan, and the history has the old and new dates" {
  play(() => {
    AllAvailable { team, enterprise, .. } = AllAvailable()
    announce_withdrawal(team.eli, team.search, [team.paid], march(10))
    announce_withdrawal(team.eli, team.search, [team.paid], march(20))
    expect team.latest_entry()
      == "eli changed the announced withdrawal of Search. Paid: 10 March 2027 → 20 March 2027."

    // Paid's is repeated, so it's still Eli's.
    announce_withdrawal(team.admin, team.search, [enterprise, team.paid, enterprise], march(20))
    expect team.latest_entry()
      == "Admin announced the withdrawal of Search. Enterprise: 20 March 2027."
    expect team.mia.send(Server.features.one(team.search)).plans
        .map(it => it.announced?.set_by.name)
      == [none, "eli", "Admin"]

    announce_withdrawal(team.eli, team.search, [team.paid], march(20), note: "Slow.")
    expect team.latest_entry()
      == "eli changed the announced withdrawal of Search. Paid: still 20 March 2027. “Slow.”"
    call_off_withdrawal(team.eli, team.search, team.paid)
    expect team.latest_entry()
      == "eli called off the withdrawal of Search. Paid: it was for 20 March 2027. “Slow.”"
    expect dates_of(team.mia, team.search) == [none, none, march(20)]
  })
}

test "a past date, the wrong role or a plan that lacks the feature refuses all of it" {
  play(() => {
    AllAvailable { team, enterprise, .. } = AllAvailable()
    set_stage(team.eli, team.export, enterprise, each(:withdrawn, :planned))
    (entries, yesterday) = (team.entries(), time.Date { year: 2027, month: 2, day: 28 })
    expect announce_withdrawal(team.eli, team.export, [team.free], yesterday) fails e
      and e.message == "Choose today, 1 March 2027, or a later date."
    for client in [team.mia, invited("vi").0] {
      expect announce_withdrawal(client, team.export, [team.free], march(15)) fails e
        and e.kind is :forbidden
    }

    expect announce_withdrawal(team.eli, team.export, [team.free, enterprise], march(15)) fails e
      and e.message
        == "It isn't available or in trial on Enterprise, so there's nothing to withdraw there."
    expect announce_withdrawal(team.eli, team.export, [], march(15)) fails e
      and e.message == "Choose at least one plan."
    expect dates_of(team.mia, team.export) == [none, none, none] and team.entries() == entries

    announce_withdrawal(team.eli, team.export, [team.free], march(1))
    expect call_off_withdrawal(team.mia, team.export, team.free) fails e and e.kind is :forbidden
    expect dates_of(team.mia, team.export) == [march(1), none, none]
  })
}

test "today is the server's, and not Greenwich's" {
  play(() => {
    AllAvailable { team, .. } = AllAvailable()

    // At 09:00 on 1 March in UTC, it's still February ten hours west, and 2 March sixteen east.
    (zone, today) =
      each(("TZ=WEST10", time.Date { year: 2027, month: 2, day: 28 }), ("TZ=EAST-16", march(2)))
    start([zone])
    expect team.mia.send(Server.announcements.today()) == today
    yesterday = today.plus_days(-1) else panic("there's such a day")
    expect announce_withdrawal(team.eli, team.export, [team.free], yesterday) fails e
      and e.field == "date"
    announce_withdrawal(team.eli, team.export, [team.free], today)
  })
}

type Meanwhile = published | reworded | taken_down | replaced | noted | called_off

test "an announcement is refused if its sentences or the earlier announcement have changed" {
  play(() => {
    AllAvailable { team, export_it, draft, .. } = AllAvailable()
    announce_withdrawal(team.eli, team.export, [team.paid], march(10))
    seen = shown_to(team.eli, team.export, [team.free, team.paid])
    match each(Meanwhile.all) {
      :published => team.mark(draft, :plain)
      :reworded => team.reword(export_it, "Export it all.", team.free, [team.export, team.sync])
      :taken_down => team.mark(export_it, :draft)
      :replaced => announce_withdrawal(team.admin, team.export, [team.paid], march(11))
      :noted => announce_withdrawal(team.admin, team.export, [team.paid], march(10), note: "Sorry.")
      :called_off => call_off_withdrawal(team.admin, team.export, team.paid)
    }

    dates = dates_of(team.mia, team.export)
    expect team.eli.send(Server.announcements.announce(seen, march(15), "")) fails e
      and e.message == out_of_date
    expect dates_of(team.mia, team.export) == dates
  })
}

test "a late calling off can't undo a colleague's new date" {
  play(() => {
    AllAvailable { team, .. } = AllAvailable()
    announce_withdrawal(team.eli, team.export, [team.free], march(10))
    shown = shown_to(team.eli, team.export, [team.free]).value.plans[0].announced else panic("none")
    late = Server.announcements.call_off(team.export, team.free, Seen.of(shown))
    announce_withdrawal(team.admin, team.export, [team.free], march(20))
    expect team.eli.send(late) fails e and e.kind is :invalid
    expect dates_of(team.mia, team.export) == [march(20), none, none]
  })
}

test "a trial keeps an announcement, and becoming withdrawn or planned ends it for good" {
  play(() => {
    AllAvailable { team, .. } = AllAvailable()
    announce_withdrawal(team.eli, team.export, [team.free, team.paid], march(15))
    set_stage(team.eli, team.export, team.free, :trial)
    kill()
    start([])
    set_stage(team.eli, team.export, team.free, :available)
    expect dates_of(team.mia, team.export) == [march(15), march(15), none]
    set_stage(team.eli, team.export, team.free, each(:withdrawn, :planned))
    set_stage(team.eli, team.export, team.free, :available)
    expect dates_of(team.mia, team.export) == [none, march(15), none]
  })
}

test "a feature or a plan is deleted with its announcements" {
  play(() => {
    AllAvailable { team, enterprise, search_it, .. } = AllAvailable()
    announce_withdrawal(team.eli, team.search, [team.free, enterprise], march(15))
    team.admin.send(Server.plans.delete(Seen.of(team.admin.send(Server.plans.list())[2])))
    expect dates_of(team.mia, team.search) == [march(15), none]

    // `State.rules` would refuse either of these if it left an announcement behind.
    team.reword(search_it, "Sync it.", team.paid, [team.sync])
    team.eli.send(Server.features.delete(Seen.of(team.eli.send(Server.features.one(team.search)))))
  })
}
