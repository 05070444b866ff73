// The steps under "Trying it" in README.md. Change the two together.
import test_tabs { css, open_tab }
import server/scenarios
import ./account { sign_in_by_form }
import ./browsing { pick_feature }
import ./main { play }

test "a newcomer publishes a sentence, withdraws its feature, and corrects it"
    with scenarios, test_tabs {
  play(() => {
    tab = open_tab("/")
    sign_in_by_form(tab, "admin", "a-password")
    tab.click("Load the sample")

    tab.click("New sentence")
    tab.type("Sentence", "Search every call.")
    tab.type("The plan that it describes", "Business")
    pick_feature(tab, "Search")
    expect tab.texts(css(".answer strong")) == ["Yes"]
    tab.click("Save draft")
    tab.click("Mark published: Search every call.")

    tab.click("Features")
    tab.click("Search on Business: Available")
    tab.click("Withdrawn")
    expect tab.is_visible("1 published sentence would stop being true.")
    expect tab.texts(css("dialog .words")) == ["Search every call."]
    tab.click("Withdraw it")

    to_correct = css("nav a", showing: "To correct")
    tab.click(to_correct)
    expect tab.texts(css(".overpromising .titled :is(.words, .badge)"))
      == ["Search every call.", "Unsupported"]
    tab.click("Reword: Search every call.")
    tab.type("Sentence", "Read every call.")
    tab.click("Remove: Search")
    pick_feature(tab, "Transcription")
    tab.click("Save")

    tab.click(to_correct)
    expect tab.is_visible("There's nothing to correct. Every published sentence is supported.")
    tab.click("Landing page")
    tab.click("Copy what we can say")
    expect tab.copied() is some(text) and text.ends_with("\n- Read every call.")
  })
}
