// Scenes in a real browser, in which text is as long as it's allowed to be.
import test_tabs { BrowserTab, css }
import server/scenarios
import ./account { signed_in }
import ./announcements { announce_withdrawal, march }
import ./features { add_feature }
import ./main { play }
import ./registers { TwoPublished }
import ./stages { set_stage }
import ./tour { Texts, Tour }

with scenarios, test_tabs

const height = 800

// Expects the page to fit the window, with its navigation in sight.
fn expect_page_fits(tab: BrowserTab, width: Int) {
  expect not tab.overflows_horizontally(css("html"))
  nav = tab.bounding_box(css("header nav"))
  expect nav.x + nav.width <= F64(width) + 0.5 and nav.y + nav.height <= F64(height) + 0.5
}

// Expects all of `text` to be drawn by `part`, inside `holder`.
fn expect_whole(tab: BrowserTab, holder: Str, part: Str, text: Str) {
  target = css("{holder} {part}", showing: text)
  (outer, inner) = (tab.bounding_box(css(holder, showing: text)), tab.bounding_box(target))
  expect not tab.overflows_horizontally(target)
  expect outer.x <= inner.x and inner.x + inner.width <= outer.x + outer.width
  expect outer.y <= inner.y and inner.y + inner.height <= outer.y + outer.height
}

const vendor_note = "The vendor is closing its API, so customers will have to download a CSV file from Settings instead."

test "an engineer's note wraps inside its card or dialog" {
  set_time_limit(2m)
  play(() => {
    TwoPublished { team, export_it, .. } = TwoPublished()
    (note, is_announced) = (each(vendor_note, "n".repeat(300)), each(true, false))
    if is_announced {
      announce_withdrawal(team.eli, team.export, [team.free], march(15), note: note)
    } else {
      set_stage(team.eli, team.export, team.free, :withdrawn, note: note)
    }

    tab = team.eli.open_tab("/")
    for width in [390, 800, 1280] {
      tab.resize(width, height)
      tab.visit("/corrections")
      expect_whole(tab, ".correction", ".note", note)
      expect_page_fits(tab, width)
      tab.visit("/sentences/{export_it}")
      expect_whole(tab, ".reliances", ".note", note)
      expect_page_fits(tab, width)
      if not is_announced { continue }

      tab.visit("/features/{team.export}")
      tab.click("Move the date on Free")
      expect_whole(tab, "dialog .replaced", ".note", note)
      expect not tab.overflows_horizontally(css("dialog"))
      expect_page_fits(tab, width)
    }
  })
}

test "a feature's name wraps inside a sentence's card" {
  play(() => {
    team = TwoPublished().team
    name = each("Automatic export of call summaries to Salesforce and HubSpot", "W".repeat(60))
    _ = team.write("It files itself.", team.free, [add_feature(team.eli, name)])
    tab = team.mia.open_tab("/?column=unsupported")
    for width in [390, 800, 1280] {
      tab.resize(width, height)
      expect_whole(tab, ".sentence-card", ".badge", name)
      expect_page_fits(tab, width)
    }
  })
}

// Fills a text with `unit`. `first` keeps it apart from the others.
fn longest(first: Str, unit: Str, size: Int) -> Text {
  "{first}{unit.repeat(size).first_bytes(size - 2)}."
}

// A field scrolls what's typed in it, and a table may scroll too, so those aren't here.
const holders: List<Text> = [
  "html", "dialog", ".card", ".toasts", "[role=listbox]", "td:not(.table-actions, :has(button))",
  "h1", "h2", "h3", "p", "li", "small", "label", ".badge", ".chip", ".me",
]

test "on every screen and in every dialog, the longest text of each kind fits" {
  set_time_limit(2m)
  play(() => {
    (unit, width) = (each("W", "Wide words "), each(390, 800, 1280))
    tour = Tour(signed_in("admin"), Texts {
      person: longest("P", unit, 100),
      plan: longest("L", unit, 60),
      going: longest("F", unit, 60),
      gone: longest("G", unit, 60),
      words: longest("S", unit, 280),
      note: longest("N", unit, 300),
      price: longest("$", unit, 60),
    })

    // On a phone, a table's rows are cards.
    selectors = if width == 390 { holders + [".data-table"] } else { holders }
    tab = tour.admin.open_tab("/")
    tab.resize(width, height)
    tour.walk(tab, stop => {
      spilling = selectors.filter(it => {
        target = css("{it}:not(.sr-only)")
        tab.is_visible(target) and tab.overflows_horizontally(target)
      })

      expect (stop, spilling) == (stop, [])
      expect_page_fits(tab, width)
    })
  })
}
