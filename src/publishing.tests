import server/scenarios
import ../share/readiness { Stage }
import ./main { play }
import ./registers { MixedStates }
import ./stages { set_stage }

test "a sentence can be published only as far as its least ready feature allows" with scenarios {
  play(() => {
    team = MixedStates().team
    id = team.write("Export it all.", team.paid, [team.sync, team.export])
    cases: [(Stage, List<Publication>)] = [
      (:available, [:draft, :plain, :labeled]),
      (:trial, [:draft, :labeled]),
      (:planned, [:draft]),
      (:withdrawn, [:draft]),
    ]

    for (stage, allowed) in cases {
      set_stage(team.eli, team.export, team.paid, stage)
      for publication in Publication.all {
        expect (team.mark(id, publication) fails _) != allowed.has(publication)
        expect team.sentence(id).publication
          == if allowed.has(publication) { publication } else { :draft }
        team.mark(id, :draft)
      }
    }
  })
}

test "a refusal names the feature that's in the way" with scenarios {
  play(() => {
    team = MixedStates().team
    expect team.publish("a", team.free, [team.sync, team.export]) fails e
      and e.message == "That can't be published. On Free, Export is only planned."
    expect team.publish("b", team.paid, [team.search]) fails e
      and e.message == "That can't be published without a trial label. On Paid, Search is in trial."
  })
}

test "rewording a published sentence can't make it promise too much" with scenarios {
  play(() => {
    team = MixedStates().team
    id = team.publish("Export it all.", team.paid, [team.export])
    expect team.reword(id, "Export for free.", team.free, [team.export]) fails e
      and e.message.ends_with(
        "Export is only planned. To save this wording, take the sentence down first."
      )
    expect team.reword(id, "Find and export.", team.paid, [team.export, team.search]) fails e
      and e.message.contains("without a trial label")
    team.reword(id, "Sync and export.", team.paid, [team.export, team.sync])
    expect team.sentence(id).publication is :plain
  })
}

test "a published sentence that has become unsupported isn't accepted again as it stands"
    with scenarios {
  play(() => {
    team = MixedStates().team
    id = team.publish("Export it all.", team.paid, [team.export])
    set_stage(team.eli, team.export, team.paid, :withdrawn)
    refusal = "That can't be published. On Paid, Export has been withdrawn."
    expect team.mark(id, :plain) fails e and e.message == refusal
    expect team.reword(id, "Export it all.", team.paid, [team.export]) fails e
      and e.message.starts_with(refusal)
  })
}

test "a sentence that a colleague has reworded isn't published unread" with scenarios {
  play(() => {
    team = MixedStates().team
    id = team.write("In sync.", team.paid, [team.sync])
    seen = Seen.of(team.sentence(id).revision)
    team.reword(id, "In sync within a millisecond.", team.paid, [team.sync])
    expect team.admin.send(Server.publishing.mark(id, seen, :plain, Seen.of([]))) fails e
      and e.code == "changed_elsewhere"
    expect team.admin.send(Server.sentences.delete(id, seen)) fails e
      and e.code == "changed_elsewhere"
  })
}

test "a published sentence has to be taken down before it's deleted" with scenarios {
  play(() => {
    team = MixedStates().team
    id = team.publish("In sync.", team.paid, [team.sync])
    expect team.mia.send(Server.sentences.delete(id, Seen.of(2))) fails e
      and e.message == "Take this sentence down before you delete it."
  })
}

test "an engineer can't publish a sentence, or take one down" with scenarios {
  play(() => {
    team = MixedStates().team
    id = team.publish("In sync.", team.paid, [team.sync])
    for publication in Publication.all {
      expect team.eli.send(Server.publishing.mark(id, Seen.of(2), publication, Seen.of([]))) fails e
        and e.message == "Only marketers can write or publish sentences."
    }
  })
}
