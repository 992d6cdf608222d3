// How the scenes read a kolam's screens.
import test_tabs { BrowserTab, css, open_blank_tab }
import server/scenarios { TestClient }

// How many loops the picture has. The Draw screen says that in words too, and they have to agree.
pub fn loops_drawn(tab: BrowserTab) -> Int {
  drawn = tab.count(css(".loop"))
  if not tab.address().contains("/history") {
    in_words: Text = if drawn == 1 { "One line" } else { "{drawn} loops" }
    expect tab.texts(css(".loop-count h2")) == [in_words]
  }

  drawn
}

// The bar's two lines and then its buttons, or nothing if there's no bar.
pub fn bar(tab: BrowserTab) -> Text {
  tab.texts(css(".action-bar :is(strong, small, button)")).join(" | ")
}

pub fn download(tab: BrowserTab) -> Text {
  earlier = tab.downloads().size
  tab.click("More for this kolam")
  tab.click("Download the picture")
  tab.downloads()[earlier].text()
}

pub fn open_on_phone(person: TestClient, address: Str, width: Int, height: Int) -> BrowserTab {
  _ = person.open_tab("/", browser: "phone")  // This signs the phone in.
  tab = open_blank_tab(browser: "phone")
  tab.add_touch_screen()
  tab.resize(width, height)
  tab.visit(address)
  tab
}
