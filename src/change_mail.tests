import server/scenarios { Checkpoint, checkpoint, kill, set_peer, start, wait }
import ./account { rename_self }
import ./announcements { announce_withdrawal, call_off_withdrawal, dates_of, march, shown_to }
import ./features { FeatureDetails }
import ./main { play }
import ./notice { Notice }
import ./people { accepts, invited, send_invitation }
import ./publishing
import ./stages { set_stage, stages_of }
import ./startup { Startup }

with scenarios

// Waits for the mail that's on its way, and returns the text of each to that person.
fn mail_to(name: Str, since: Checkpoint) -> List<Text> {
  wait(10s)
  since.outgoing_calls("MAIL {name}@example.com").map(it => it.body.lines().join("\n"))
}

fn sentences_in(text: Str) -> List<Text> {
  text.lines().filter(line => line.starts_with("- ")).map(line => Text(line))
}

const line_a = "- “Export it.” (Free)"
const line_b = "- “Sync for free.” (Free)"
const line_c = "- “Search it.” (Team)"

test "an announcement is mailed once to each marketer and admin, if something published relies on it" {
  play(() => {
    Notice { team, enterprise, .. } = Notice()
    since = checkpoint()
    for _ in 0..2 {
      announce_withdrawal(
        team.eli,
        team.export,
        [team.free, team.paid],
        march(15),
        note: "Too costly to run.",
      )
    }

    announce_withdrawal(team.eli, team.sync, [enterprise], march(15))
    expect announce_withdrawal(team.mia, team.sync, [team.free], march(15)) fails _
    expect announce_withdrawal(team.eli, team.sync, [team.free, "gone"], march(15)) fails _
    expected = """
      eli announced the withdrawal of Export.
      Free: 15 March 2027. Team: 15 March 2027. “Too costly to run.”

      Published sentences that rely on it:
      - “Export it.” (Free)

      To correct: https://app.example/corrections
      """
    expect mail_to("mia", since) == [expected] and mail_to("admin", since) == [expected]
    expect since.outgoing_calls("MAIL").map(it => it.header("subject"))
      == ["eli announced the withdrawal of Export"; 2]
  })
}

test "replacing and calling off are mailed, with the sentences on just the plans that changed" {
  play(() => {
    Notice { team, .. } = Notice()
    _ = team.publish("Sync as a team.", team.paid, [team.sync])
    announce_withdrawal(team.eli, team.sync, [team.free], march(10))
    announce_withdrawal(team.eli, team.sync, [team.paid], march(20))
    wait(10s)
    since = checkpoint()
    announce_withdrawal(team.eli, team.sync, [team.free, team.paid], march(20))
    [replaced] = mail_to("mia", since) else panic("expected one mail")
    expect replaced.starts_with(
      "eli changed the announced withdrawal of Sync.\nFree: 10 March 2027 → 20 March 2027.\n"
    )
    expect sentences_in(replaced) == [line_a, line_b]

    call_off_withdrawal(team.eli, team.sync, team.free)
    [_, called_off] = mail_to("mia", since) else panic("expected one more")
    expect called_off.starts_with(
      "eli called off the withdrawal of Sync.\nFree: it was for 20 March 2027.\n"
    )
    expect sentences_in(called_off) == [line_a, line_b]
  })
}

test "a change of state is mailed with just what needs correcting, to just those who can correct it" {
  play(() => {
    Notice { team, b, .. } = Notice()
    _ = invited("vi")
    team.admin.send(Server.people.set_disabled(invited("left", :marketer).1, true))
    team.admin.send(Server.people.invite("new", "new@example.com", :marketer))
    team.mark(b, :labeled)
    wait(10s)
    since = checkpoint()
    set_stage(team.admin, team.sync, team.free, :trial, note: "It loses rows.")
    expect mail_to("mia", since) == [
      """
        Admin changed the state of Sync.
        Free: Available → In trial. “It loses rows.”

        Published sentences that now need correcting:
        - “Export it.” (Free)

        To correct: https://app.example/corrections
        """,
    ]

    // A is still to correct, but neither of these makes it less ready.
    set_stage(team.eli, team.export, team.free, :trial)
    set_stage(team.eli, team.export, team.free, :available)
    wait(10s)
    expect since.outgoing_calls("MAIL").size == 1
  })
}

test "mail that's failing or not set up stops no change, and is sent after a restart" {
  play(() => {
    Notice { team, .. } = Notice()
    is_set_up = each(true, false)
    if is_set_up { set_peer("smtp", :down) } else { start(["MAIL_FROM=nonsense"]) }
    set_stage(team.eli, team.search, team.paid, :withdrawn)
    expect stages_of(team.eli, team.search)[1] is :withdrawn
    wait(each(1m, 100h))
    kill()

    since = checkpoint()
    set_peer("smtp", :ok)
    start(["MAIL_FROM=app@example.com"])
    wait(15m)
    for name in ["mia", "admin"] { expect mail_to(name, since).map(sentences_in) == [[line_c]] }
    expect since.outgoing_calls("MAIL").size == 2
  })
}

test "a mail that's waiting keeps the name that the change was made under" {
  play(() => {
    Notice { team, .. } = Notice()
    start(["MAIL_FROM=nonsense"])
    announce_withdrawal(team.eli, team.export, [team.free], march(15))
    rename_self(team.eli, "Elias")
    since = checkpoint()
    start(["MAIL_FROM=app@example.com"])
    expect mail_to("mia", since).map(it => Text(it.lines()[0]))
      == ["eli announced the withdrawal of Export."]
  })
}

test "who gets a mail is checked when it's sent" {
  play(() => {
    Notice { team, .. } = Notice()
    (left, moved) = (invited("left", :marketer).1, invited("moved", :marketer).1)
    code = send_invitation(team.admin, "new", :marketer)

    start(["MAIL_FROM=nonsense"])
    since = checkpoint()
    announce_withdrawal(team.admin, team.search, [team.paid], march(10))
    team.admin.send(Server.people.set_disabled(left, true))
    team.admin.send(Server.people.set_role(moved, :viewer))
    expect accepts(code)
    start(["MAIL_FROM=app@example.com"])
    expect ["mia", "new", "left", "moved", "admin"].map(name => mail_to(name, since).size)
      == [1, 1, 0, 0, 0]
  })
}

test "a line break or a control character neither stops a mail nor adds a line to it" {
  play(() => {
    Notice { team, c, .. } = Notice()
    team.edit_feature(team.search, FeatureDetails {
      name: "Se\u{0}arch\r\nBcc: x",
      description: "",
    })

    team.reword(c, "Search it.\n.\n- Or not.", team.paid, [team.search])
    since = checkpoint()
    announce_withdrawal(team.eli, team.search, [team.paid], march(10), note: "Slow.\n- Very.")
    expect mail_to("mia", since).map(sentences_in) == [["- “Search it. . - Or not.” (Team)"]]
  })
}

test "a mail has a sentence with single spaces, where the copied text only loses its line breaks" {
  play(() => {
    team = Startup().team
    _ = team.publish("Sync  it\tall.\nToday.", team.free, [team.sync])
    expect team.mia.send(Server.publishing.supported_text())
      == "Free\n- Sync it.\n- Export it.\n- Sync  it\tall. Today."
    since = checkpoint()
    announce_withdrawal(team.eli, team.sync, [team.free], march(15))
    expect mail_to("mia", since).map(sentences_in)
      == [["- “Sync it.” (Free)", "- “Sync it all. Today.” (Free)"]]
  })
}

test "whatever fails, an announcement is mailed exactly if it was saved" {
  set_time_limit(2m)
  play(() => {
    Notice { team, .. } = Notice()
    seen = shown_to(team.eli, team.search, [team.paid])
    since = checkpoint()
    simulate(() => {
      _ = team.eli.post_call(Server.announcements.announce(seen, march(10), ""))
      wait(1s)
    })

    wait(15m)
    is_saved = dates_of(team.mia, team.search)[1] is not none

    // A crash can have one sent again, but under the same id, by which a mailbox hides the copy.
    ids = since.outgoing_calls("MAIL mia@example.com").map(it => it.header("message-id"))
    expect Set.of(ids).size == if is_saved { 1 } else { 0 }
  })
}
