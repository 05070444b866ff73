// Scenes in a real browser, in which text is as long as it's allowed to be.
import test_tabs { BrowserTab, css }
import server/scenarios
import ./features { add_feature }
import ./main { play }
import ./notice { announce, march }
import ./stages { set_stage }
import ./startup { Startup }

with scenarios, test_tabs

const height = 800

// Expects the page to fit the window, with its navigation in sight.
fn expect_page_fits(tab: BrowserTab, width: Int) {
  expect not tab.overflows_horizontally(css("html"))
  nav = tab.bounding_box(css("header nav"))
  expect nav.x + nav.width <= F64(width) + 0.5 and nav.y + nav.height <= F64(height) + 0.5
}

// Expects all of `text` to be drawn by `part`, inside `holder`.
fn expect_whole(tab: BrowserTab, holder: Str, part: Str, text: Str) {
  target = css("{holder} {part}", showing: text)
  (outer, inner) = (tab.bounding_box(css(holder, showing: text)), tab.bounding_box(target))
  expect not tab.overflows_horizontally(target)
  expect outer.x <= inner.x and inner.x + inner.width <= outer.x + outer.width
  expect outer.y <= inner.y and inner.y + inner.height <= outer.y + outer.height
}

const vendor_note = "The vendor is closing its API, so customers will have to download a CSV file from Settings instead."

test "an engineer's note wraps inside its card or dialog" {
  set_time_limit(2m)
  play(() => {
    Startup { team, export_it, .. } = Startup()
    (note, is_announced) = (each(vendor_note, "n".repeat(300)), each(true, false))
    if is_announced {
      announce(team.eli, team.export, [team.free], march(15), note: note)
    } else {
      set_stage(team.eli, team.export, team.free, :withdrawn, note: note)
    }

    tab = team.eli.open_tab("/")
    for width in [390, 800, 1280] {
      tab.resize(width, height)
      tab.visit("/corrections")
      expect_whole(tab, ".correction", ".note", note)
      expect_page_fits(tab, width)
      tab.visit("/sentences/{export_it}")
      expect_whole(tab, ".reliances", ".note", note)
      expect_page_fits(tab, width)
      if not is_announced { continue }

      tab.visit("/features/{team.export}")
      tab.click("Move the date on Free")
      expect_whole(tab, "dialog .replaced", ".note", note)
      expect not tab.overflows_horizontally(css("dialog"))
      expect_page_fits(tab, width)
    }
  })
}

test "a feature's name wraps inside a sentence's card" {
  play(() => {
    team = Startup().team
    name = each("Automatic export of call summaries to Salesforce and HubSpot", "W".repeat(60))
    _ = team.write("It files itself.", team.free, [add_feature(team.eli, name)])
    tab = team.mia.open_tab("/?column=unsupported")
    for width in [390, 800, 1280] {
      tab.resize(width, height)
      expect_whole(tab, ".sentence-card", ".badge", name)
      expect_page_fits(tab, width)
    }
  })
}
