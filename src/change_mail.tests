import server/scenarios { Checkpoint, checkpoint, kill, set_peer, start, wait }
import ./account { rename_self }
import ./announcements { announce_withdrawal, call_off_withdrawal, dates_of, march, shown_to }
import ./features { FeatureDetails }
import ./main { play }
import ./people { accepts, invited, send_invitation }
import ./publishing
import ./registers { AllAvailable, TwoPublished }
import ./stages { set_stage, stages_of }

with scenarios

// Waits for the mail that's on its way, and returns the text of each to that person.
fn mail_to(name: Str, since: Checkpoint) -> List<Text> {
  wait(10s)
  since.outgoing_calls("MAIL {name}@example.com").map(it => it.body.lines().join("\n"))
}

fn sentences_in(text: Str) -> List<Text> {
  text.lines().filter(line => line.starts_with("- ")).map(line => Text(line))
}

const export_line = "- “Export it.” (Free)"
const sync_line = "- “Sync for free.” (Free)"
const search_line = "- “Search it.” (Paid)"

test "an announcement is mailed once to each marketer and admin, if something published relies on it" {
  play(() => {
    AllAvailable { team, enterprise, .. } = AllAvailable()
    since = checkpoint()
    for _ in 0..2 {
      announce_withdrawal(
        team.eli,
        team.export,
        [team.free, team.paid],
        march(15),
        note: "Too costly to run.",
      )
    }

    announce_withdrawal(team.eli, team.sync, [enterprise], march(15))
    expect announce_withdrawal(team.mia, team.sync, [team.free], march(15)) fails _
    expect announce_withdrawal(team.eli, team.sync, [team.free, "gone"], march(15)) fails _
    expected = """
      eli announced the withdrawal of Export.
      Free: 15 March 2027. Paid: 15 March 2027. “Too costly to run.”

      Published sentences that rely on it:
      - “Export it.” (Free)

      To correct: https://app.example/corrections
      """
    expect mail_to("mia", since) == [expected] and mail_to("admin", since) == [expected]
    expect since.outgoing_calls("MAIL").map(it => it.header("subject"))
      == ["eli announced the withdrawal of Export"; 2]
  })
}

test "replacing and calling off are mailed, with the sentences on just the plans that changed" {
  play(() => {
    AllAvailable { team, .. } = AllAvailable()
    _ = team.publish("Sync as a team.", team.paid, [team.sync])
    announce_withdrawal(team.eli, team.sync, [team.free], march(10))
    announce_withdrawal(team.eli, team.sync, [team.paid], march(20))
    wait(10s)
    since = checkpoint()
    announce_withdrawal(team.eli, team.sync, [team.free, team.paid], march(20))
    [replaced] = mail_to("mia", since) else panic("expected one mail")
    expect replaced.starts_with(
      "eli changed the announced withdrawal of Sync.\nFree: 10 March 2027 → 20 March 2027.\n"
    )
    expect sentences_in(replaced) == [export_line, sync_line]

    call_off_withdrawal(team.eli, team.sync, team.free)
    [_, called_off] = mail_to("mia", since) else panic("expected one more")
    expect called_off.starts_with(
      "eli called off the withdrawal of Sync.\nFree: it was for 20 March 2027.\n"
    )
    expect sentences_in(called_off) == [export_line, sync_line]
  })
}

test "a change of state is mailed with just what needs correcting, to just those who can correct it" {
  play(() => {
    AllAvailable { team, sync_for_free, .. } = AllAvailable()
    _ = invited("vi")
    team.admin.send(Server.people.set_disabled(invited("left", :marketer).1, true))
    team.admin.send(Server.people.invite("new", "new@example.com", :marketer))
    team.mark(sync_for_free, :labeled)
    wait(10s)
    since = checkpoint()
    set_stage(team.admin, team.sync, team.free, :trial, note: "It loses rows.")
    expect mail_to("mia", since) == [
      """
        Admin changed the state of Sync.
        Free: Available → In trial. “It loses rows.”

        Published sentences that now need correcting:
        - “Export it.” (Free)

        To correct: https://app.example/corrections
        """,
    ]

    // "Export it." is still to correct, but neither of these makes it less ready.
    set_stage(team.eli, team.export, team.free, :trial)
    set_stage(team.eli, team.export, team.free, :available)
    wait(10s)
    expect since.outgoing_calls("MAIL").size == 1
  })
}

test "mail that's failing or not set up stops no change, and is sent after a restart" {
  play(() => {
    AllAvailable { team, .. } = AllAvailable()
    is_set_up = each(true, false)
    if is_set_up { set_peer("smtp", :down) } else { start(["MAIL_FROM=nonsense"]) }
    set_stage(team.eli, team.search, team.paid, :withdrawn)
    expect stages_of(team.eli, team.search)[1] is :withdrawn
    wait(each(1m, 100h))
    kill()

    since = checkpoint()
    set_peer("smtp", :ok)
    start(["MAIL_FROM=app@example.com"])
    wait(15m)
    for name in ["mia", "admin"] {
      expect mail_to(name, since).map(sentences_in) == [[search_line]]
    }

    expect since.outgoing_calls("MAIL").size == 2
  })
}

test "a mail that's waiting keeps the name that the change was made under" {
  play(() => {
    AllAvailable { team, .. } = AllAvailable()
    start(["MAIL_FROM=nonsense"])
    announce_withdrawal(team.eli, team.export, [team.free], march(15))
    rename_self(team.eli, "Elias")
    since = checkpoint()
    start(["MAIL_FROM=app@example.com"])
    expect mail_to("mia", since).map(it => Text(it.lines()[0]))
      == ["eli announced the withdrawal of Export."]
  })
}

test "who gets a mail is checked when it's sent" {
  play(() => {
    AllAvailable { team, .. } = AllAvailable()
    (left, moved) = (invited("left", :marketer).1, invited("moved", :marketer).1)
    code = send_invitation(team.admin, "new", :marketer)

    start(["MAIL_FROM=nonsense"])
    since = checkpoint()
    announce_withdrawal(team.admin, team.search, [team.paid], march(10))
    team.admin.send(Server.people.set_disabled(left, true))
    team.admin.send(Server.people.set_role(moved, :viewer))
    expect accepts(code)
    start(["MAIL_FROM=app@example.com"])
    expect ["mia", "new", "left", "moved", "admin"].map(name => mail_to(name, since).size)
      == [1, 1, 0, 0, 0]
  })
}

test "a line break or a control character neither stops a mail nor adds a line to it" {
  play(() => {
    AllAvailable { team, search_it, .. } = AllAvailable()
    team.edit_feature(team.search, FeatureDetails {
      name: "Se\u{0}arch\r\nBcc: x",
      description: "",
    })

    team.reword(search_it, "Search it.\n.\n- Or not.", team.paid, [team.search])
    since = checkpoint()
    announce_withdrawal(team.eli, team.search, [team.paid], march(10), note: "Slow.\n- Very.")
    expect mail_to("mia", since).map(sentences_in) == [["- “Search it. . - Or not.” (Paid)"]]
  })
}

test "a mail has a sentence with single spaces, where the copied text only loses its line breaks" {
  play(() => {
    team = TwoPublished().team
    _ = team.publish("Sync  it\tall.\nToday.", team.free, [team.sync])
    expect team.mia.send(Server.publishing.supported_text())
      == "Free\n- Sync it.\n- Export it.\n- Sync  it\tall. Today."
    since = checkpoint()
    announce_withdrawal(team.eli, team.sync, [team.free], march(15))
    expect mail_to("mia", since).map(sentences_in)
      == [["- “Sync it.” (Free)", "- “Sync it all. Today.” (Free)"]]
  })
}

test "whatever fails, an announcement is mailed exactly if it was saved" {
  set_time_limit(2m)
  play(() => {
    AllAvailable { team, .. } = AllAvailable()
    seen = shown_to(team.eli, team.search, [team.paid])
    since = checkpoint()
    simulate(() => {
      _ = team.eli.post_call(Server.announcements.announce(seen, march(10), ""))
      wait(1s)
    })

    wait(15m)
    is_saved = dates_of(team.mia, team.search)[1] is not none

    // A crash can have one sent again, but under the same id, by which a mailbox hides the copy.
    ids = since.outgoing_calls("MAIL mia@example.com").map(it => it.header("message-id"))
    expect Set.of(ids).size == if is_saved { 1 } else { 0 }
  })
}
