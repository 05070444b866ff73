// Two people act on the same rows at once. stages.tests has a publication that races a withdrawal.
import calls { Edit, Seen }
import tasks
import server/scenarios
import ../share/withdrawal { Withdrawal }
import ./announcements { announce_withdrawal, dates_of, march, shown_to }
import ./features
import ./main { play }
import ./plans { PlanDetails }
import ./publishing
import ./registers { AllAvailable, MixedStates }
import ./sentences { Wording }
import ./stages { previewed }

with scenarios

// Does both at once, expects exactly one to go through, and returns whether that was the first.
fn first_wins(first: fn() -> Int, second: fn() -> Int) -> Bool {
  statuses = tasks.map_index(2, i => if i == 0 { first() } else { second() })
  expect statuses.count(status => status == 200) == 1

  // A 500 would mean that a mutation missed the clash, and left it to `State.rules`.
  expect statuses.count(status => 400 <= status < 500) == 1
  statuses[0] == 200
}

test "a published sentence can't come to rely on a feature as that's withdrawn" {
  play(() => {
    team = MixedStates().team
    id = team.publish("In sync.", team.paid, [team.sync])
    typed = Wording { text: "Export it.", plan_id: team.paid, feature_ids: [team.export] }
    rewording = Server.sentences.reword(
      id,
      Seen.of(:plain),
      Seen.of([]),
      Edit.of(team.sentence(id).wording, typed),
    )
    withdrawal = Server.stages.confirm(previewed(team.eli, team.export, team.paid, :withdrawn), "")
    simulate(only: [], () => {
      is_reworded = first_wins(
        () => team.mia.post_call(rewording).status(),
        () => team.eli.post_call(withdrawal).status(),
      )

      sentence = team.sentence(id)
      expect (sentence.wording == typed) == is_reworded and sentence.verdict is :holds
    })
  })
}

test "a sentence can't name a feature as that's deleted" {
  play(() => {
    team = MixedStates().team
    wording = Wording { text: "Export it.", plan_id: team.paid, feature_ids: [team.export] }
    deletion = Server.features.delete(Seen.of(team.eli.send(Server.features.one(team.export))))
    simulate(only: [], () => {
      is_entered = first_wins(
        () => team.mia.post_call(Server.sentences.add(wording)).status(),
        () => team.eli.post_call(deletion).status(),
      )

      counts =
        (team.mia.send(Server.sentences.list()).size, team.mia.send(Server.features.list()).size)
      expect counts == if is_entered { (1, 3) } else { (0, 2) }
    })
  })
}

test "a draft can't be deleted as a colleague publishes it" {
  play(() => {
    team = MixedStates().team
    id = team.write("In sync.", team.paid, [team.sync])
    simulate(only: [], () => {
      is_published = first_wins(
        () => team.mia.post_call(Server.publishing.mark(id, Seen.of(1), :plain, Seen.of([])))
          .status(),
        () => team.admin.post_call(Server.sentences.delete(id, Seen.of(1))).status(),
      )

      left = team.mia.send(Server.sentences.list()).map(it => it.publication)
      expect left == if is_published { [:plain] } else { [] }
    })
  })
}

test "a price that changes as a sentence is published on that plan has to change first" {
  play(() => {
    team = MixedStates().team
    id = team.write("Sync for free.", team.free, [team.sync])
    change =
      Edit.of(PlanDetails { name: "Free", price: "" }, PlanDetails { name: "Free", price: "$5" })
    repricing = Server.plans.update(
      team.free,
      Seen.of(team.admin.send(Server.plans.published(team.free))),
      change,
    )
    simulate(only: [], () => {
      statuses = tasks.map_index(2, i => match i {
        0 => team.mia.post_call(Server.publishing.mark(id, Seen.of(1), :plain, Seen.of([])))
          .status()
        else => team.admin.post_call(repricing).status()
      })

      latest = team.entries()[..2].map(it => it.action)
      is_repriced = statuses[1] == 200
      expect statuses == [200, if is_repriced { 200 } else { 400 }]
      expect latest == ["published", if is_repriced { "edited the plan" } else { "entered" }]
    })
  })
}

test "a sentence can't be published unwarned as a withdrawal is announced, or as its date moves" {
  play(() => {
    AllAvailable { team, draft, .. } = AllAvailable()
    var accepted = List<Withdrawal>()
    if each(false, true) {
      announce_withdrawal(team.eli, team.export, [team.free], march(15))
      accepted.push(Withdrawal { feature_id: team.export, date: march(15) })
    }

    marking = Server.publishing.mark(draft, Seen.of(1), :plain, Seen.of(accepted))
    announcing =
      Server.announcements.announce(shown_to(team.eli, team.export, [team.free]), march(8), "")
    simulate(only: [], () => {
      is_published = first_wins(
        () => team.mia.post_call(marking).status(),
        () => team.eli.post_call(announcing).status(),
      )

      sentence = team.sentence(draft)
      expect (sentence.publication is :plain) == is_published
      expect (sentence.features[0].announced?.date == march(8)) != is_published
    })
  })
}

test "of two announcements that are made at once, the second is refused" {
  play(() => {
    AllAvailable { team, .. } = AllAvailable()
    seen = shown_to(team.eli, team.export, [team.free])
    simulate(only: [], () => {
      is_elis = first_wins(
        () => team.eli.post_call(Server.announcements.announce(seen, march(8), "")).status(),
        () => team.admin.post_call(Server.announcements.announce(seen, march(9), "")).status(),
      )

      expect dates_of(team.mia, team.export)[0] == march(if is_elis { 8 } else { 9 })
    })
  })
}
