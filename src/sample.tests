import test_tabs { css }
import server/scenarios
import ./account { signed_in }
import ./main { play }
import ./people { invited }
import ./plans { add_plan }

with scenarios, test_tabs

test "an admin loads the sample into an empty register, and only once" {
  play(() => {
    admin = signed_in("admin")
    expect not invited("mia", :marketer).0.open_tab("/").is_visible("Load the sample")
    tab = admin.open_tab("/")
    tab.click("Load the sample")
    expect tab.texts(css(".count")) == ["7", "2", "2"]
    expect admin.send(Server.sample.load()) fails e and e.message.contains("an empty register")
  })
}

test "the first steps are ticked off, and the sample isn't offered once they've begun" {
  play(() => {
    admin = signed_in("admin")
    _ = add_plan(admin, "Free")
    tab = admin.open_tab("/")
    expect tab.texts(css(".step")).map(text => text.ends_with("Done")) == [true, false, false]
    expect not tab.is_visible("Load the sample")
  })
}

test "nobody else can load the sample" {
  play(() => {
    (ann, _) = invited("ann", each(:viewer, :marketer, :engineer))
    expect ann.send(Server.sample.load()) fails e and e.kind is :forbidden
    expect scenarios.anonymous().send(Server.sample.load()) fails e and e.kind is :signed_out
  })
}
