// Scenes in a real browser, with names that are written from right to left or that turn the text.
import test_tabs { BrowserTab, css }
import unicode
import server/scenarios { wait }
import ./account { rename_self, signed_in }
import ./announcements { announce_withdrawal, call_off_withdrawal, march }
import ./earlier_names { before_stricter_names }
import ./features
import ./main { play, restart_on }
import ./people { id_of }
import ./plans { PlanDetails }
import ./registers { TwoPublished }
import ./stages { set_stage }
import ./tour { Texts, Tour }

with scenarios, test_tabs

test "the time comes whole after a Hebrew name" {
  play(() => {
    team = TwoPublished().team
    set_stage(team.eli, team.export, team.free, :trial)
    wait(5m)
    tab = team.mia.open_tab("/features/{team.export}")
    (byline, time) = (".on-plan:first-child .byline", ".on-plan:first-child .byline time")
    usual = tab.bounding_box(css(time))

    rename_self(team.eli, "שרה")
    wait(5s)
    expect tab.texts(css(byline)) == ["Set by שרה · 5 minutes ago"]

    // If the 5 were drawn before the name, the time would reach across both.
    expect (tab.bounding_box(css(time)).width - usual.width).abs() < 1.0
  })
}

test "an entry that was made under a name with an override reads from left to right" {
  play(() => {
    restart_on(before_stricter_names)
    mia = signed_in("mia")
    tab = mia.open_tab("/history")
    for name in ["mia\u{202e}", "Mia Chen"] {
      rename_self(mia, name)
      wait(5s)
      expect tab.texts(css(".summary"))[0].ends_with(" took down “Export it.”")

      // Drawn backward, the sentence would come straight after the name.
      entry = ".history li:first-child"
      before = tab.bounding_boxes(css("{entry} .summary > :not(a)"))
      subject = tab.bounding_box(css("{entry} a"))
      expect before.all(it => it.x + it.width + 50.0 < subject.x)
    }
  })
}

test "a Hebrew note in an entry keeps its own order, beside a Hebrew plan's name" {
  play(() => {
    team = TwoPublished().team
    team.edit_plan(team.free, PlanDetails { name: "חינם", price: "" })
    announce_withdrawal(team.eli, team.export, [team.free], march(15), note: "סגור, נותרו: 5 ימים")
    expect team.mia.open_tab("/history").texts(css(".detail"))[0]
      == "חינם\u{200e}: 15 March 2027. “סגור, נותרו: 5 ימים”"
  })
}

test "a date that has moved comes whole after a Hebrew plan's name" {
  play(() => {
    team = TwoPublished().team
    team.edit_plan(team.free, PlanDetails { name: "חינם", price: "" })
    for day in [15, 20] {
      announce_withdrawal(team.eli, team.export, [team.free], march(day))
    }

    expect team.mia.open_tab("/history").texts(css(".detail"))[0]
      == "חינם\u{200e}: 15 March 2027 → 20 March 2027."
  })
}

// ## On every screen
// A scene can't measure single words. But a browser keeps a name apart from its neighbors if it's
// in a <bdi>, or between U+2068 and U+2069, so this checks that it always is.

// The elements that have words in them.
const phrase = ":is(p, small, h1, h2, h3, .due-date, .problem, .toast, .standing > *):not(.detail)"

fn count_in(text: Str, part: Str) -> Int { text.split_text(part).list().size - 1 }

// `is_whole` says whether a text is just one name, which has no words around it.
fn expect_kept_apart(tab: BrowserTab, stop: Str, name: Str, is_whole: fn(Str) -> Bool) {
  texts = tab.texts(css("{phrase}:not({phrase} *)")).filter(it => not is_whole(it)) + [tab.title()]
  loose = texts.sum(it => count_in(it, name) - count_in(it, "\u{2068}{name}\u{2069}"))
  in_bdi = tab.texts(css("{phrase} bdi")).count(it => it == name)
  expect (stop, name, loose) == (stop, name, in_bdi)
}

fn is_hebrew(c: Char) -> Bool { unicode.script(c) is :hebrew }

// An entry's details were saved with nothing to mark their names. A number or another name joins a
// Hebrew one, and changes places with it, unless something that runs left to right comes between.
fn is_in_order(detail: Str, names: [Text]) -> Bool {
  not detail.chars.any(c => c is '\u{202a}'..='\u{202e}' | '\u{2066}'..='\u{2069}')
    and names.all(name => detail.split_text(name).list()[1..].map(it => "{it}{name}").all(rest => {
      next = rest.chars.list().first_where(c => unicode.is_word_char(c) or c == '\u{200e}')
      next is some(c) and not is_hebrew(c) and not c.is_digit()
    }))
}

fn expect_in_order_everywhere(tour: Tour, names: [Text]) {
  Texts { person, plan, going, gone, .. } = tour.texts
  tab = tour.admin.open_tab("/")
  tour.walk(tab, stop => {
    for name in names {
      expect_kept_apart(tab, stop, name, it => [person, plan, going, gone].has(it))
    }

    for detail in tab.texts(css(".detail")) { expect is_in_order("{detail} End.", names) }
  })
}

test "on every screen, a Hebrew name is kept apart from the words around it" {
  set_time_limit(2m)
  play(() => {
    texts = Texts { person: "שרה כהן", plan: "חינם", going: "ייצוא 2", gone: "חיפוש" }
    tour = Tour(signed_in("admin"), texts)
    expect_in_order_everywhere(tour, [texts.person, texts.plan, texts.going, texts.gone])
  })
}

test "on every screen, so is a saved name that turns the text" {
  set_time_limit(2m)
  play(() => {
    restart_on(before_stricter_names)
    admin = signed_in("admin")
    admin.send(Server.people.set_role(id_of(admin, "mia"), :admin))
    listed = admin.send(Server.features.list())[3]
    call_off_withdrawal(admin, listed.id, listed.plans[1].plan_id)  // The tour makes its own.
    search = Text(listed.details.name)
    (going, gone) = each((search, "Export"), ("Export", search))
    texts = Texts { person: "mia\u{202e}", plan: "Paid\u{202e}", going, gone }

    // The stray U+2069 and U+2067 in Search's name would undo the keeping apart, so have to go.
    expect_in_order_everywhere(Tour(signed_in("mia"), texts), [
      texts.person,
      texts.plan,
      "\u{202e}Search",
    ])
  })
}
