// Scenes of the list of what to correct soon.
import test_tabs { css }
import server/scenarios { becomes_true, kill, start, wait }
import ./announcements { announce_withdrawal, call_off_withdrawal, dates_of, march }
import ./main { play }
import ./registers { AllAvailable }
import ./stages { previewed, set_stage, stages_of }

with scenarios, test_tabs

test "a marketer is told what's going, when, from whom and why, and can act on it" {
  play(() => {
    AllAvailable { team, export_it, .. } = AllAvailable()
    tab = team.mia.open_tab("/corrections")
    expect not tab.is_visible("To correct soon") and tab.count(css(".nav-soon")) == 0
    announce_withdrawal(
      team.eli,
      team.export,
      [team.free, team.paid],
      march(15),
      note: "Too costly to run.",
    )
    expect becomes_true(5s, () => tab.is_visible("To correct soon"))
    expect tab.texts(css(".nav-count, .nav-soon")) == ["1 soon"]
    expect tab.texts(css(".correction .words, .soon .reliances a, .soon .due-date"))
      == ["Export it.", "Export", "To be withdrawn on 15 March 2027"]
    byline = tab.texts(css(".announcement .byline"))[0]
    expect byline.starts_with("Announced by eli") and byline.ends_with("“Too costly to run.”")
    expect team.eli.open_tab("/corrections").count(css("main button, main .button")) == 0

    set_stage(team.eli, team.search, team.paid, :withdrawn)
    expect becomes_true(5s, () => tab.texts(css(".nav-count, .nav-soon")) == ["1", "1 soon"])
    tab.click("Reword: Export it.")
    expect tab.address() == "/sentences/{export_it}/reword"
    tab.back()
    tab.click("Take down: Export it.")
    expect not tab.is_visible("To correct soon") and tab.count(css(".nav-soon")) == 0
  })
}

test "the earliest date comes first, and the oldest sentence on a tie" {
  play(() => {
    AllAvailable { team, export_it, sync_for_free, search_it, .. } = AllAvailable()
    announce_withdrawal(team.eli, team.export, [team.free], march(15))
    announce_withdrawal(team.eli, team.sync, [team.free], march(20))
    announce_withdrawal(team.eli, team.search, [team.paid], march(10))
    tab = team.mia.open_tab("/corrections")
    expect tab.texts(css(".soon .words, .due-date"))
        .map(it => it.replace("To be withdrawn on ", ""))
      == [
        "Search it.", "10 March 2027",
        "Export it.", "15 March 2027", "20 March 2027",
        "Sync for free.", "20 March 2027",
      ]
    expect tab.texts(css(".nav-soon")) == ["3 soon"]

    announce_withdrawal(team.eli, team.search, [team.paid], march(20))
    expect team.to_correct_soon() == [export_it, sync_for_free, search_it]
    call_off_withdrawal(team.eli, team.sync, team.free)
    expect team.to_correct_soon() == [export_it, search_it]
  })
}

test "a sentence is on one list at a time, through an overdue date, a trial and the withdrawal" {
  play(() => {
    AllAvailable { team, export_it, .. } = AllAvailable()
    announce_withdrawal(team.eli, team.export, [team.free, team.paid], march(15))
    wait(360h)
    kill()
    start([])
    expect team.mia.open_tab("/corrections").texts(css(".soon .due-date"))
      == ["To be withdrawn on 15 March 2027 (overdue)"]
    expect stages_of(team.eli, team.export)[0] is :available
      and team.sentence(export_it).verdict is :holds

    set_stage(team.eli, team.export, team.free, :trial)
    expect (team.to_correct(), team.to_correct_soon()) == ([export_it], [])
    team.mark(export_it, :labeled)
    expect (team.to_correct(), team.to_correct_soon()) == ([], [export_it])

    expect previewed(team.eli, team.export, team.free, :withdrawn).value.weakened.map(it => it.id)
      == [export_it]
    set_stage(team.eli, team.export, team.free, :withdrawn)
    expect (team.to_correct(), team.to_correct_soon()) == ([export_it], [])
    expect dates_of(team.mia, team.export) == [none, march(15), none]
    set_stage(team.eli, team.export, team.free, :available)
    expect (team.to_correct(), team.to_correct_soon()) == ([], [])
  })
}

test "on a phone, both counts lie inside the navigation bar, and cover nothing in it" {
  play(() => {
    AllAvailable { team, .. } = AllAvailable()
    more = each(0, 10)
    for number in 0..more { _ = team.publish("{number}", team.paid, [team.search]) }
    for number in 0..more { _ = team.publish("{number}", team.free, [team.sync]) }
    announce_withdrawal(team.eli, team.sync, [team.free], march(15))
    set_stage(team.eli, team.search, team.paid, :withdrawn)
    tab = team.mia.open_tab("/")
    tab.resize(390, 844)
    counts = css(".nav-count, .nav-soon")
    expect tab.texts(counts) == ["{1 + more}", "{2 + more} soon"]
    expect not tab.overflows_horizontally(css(".nav-count"))
    expect not tab.overflows_horizontally(css(".nav-soon"))

    (bar, boxes) = (tab.bounding_box(css("header nav")), tab.bounding_boxes(counts))
    icons = tab.bounding_boxes(css("header nav svg"))
    expect not boxes[0].overlaps(boxes[1])
    for box in boxes {
      expect bar.x <= box.x and box.x + box.width <= bar.x + bar.width
      expect bar.y <= box.y and box.y + box.height <= bar.y + bar.height
      expect not icons.any(icon => icon.overlaps(box))
    }
  })
}
