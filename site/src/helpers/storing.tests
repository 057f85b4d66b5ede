// What the page has stored in the browser.
import test_tabs { BrowserTab }
import ../saved { Sculpture }
import ./browsing { press, says }

pub fn keep_one(tab: BrowserTab) {
  press(tab, "k")
  expect says(tab, "Kept on the shelf.")
}

// The copy that a reload would bring back.
pub fn stored(tab: BrowserTab) -> Sculpture {
  saved.read(tab.stored(:local, "world") else "") else panic("No sound world is stored.")
}

// The page saves what's in view whenever it's hidden.
pub fn in_view(tab: BrowserTab) -> Sculpture {
  tab.hide()
  tab.show()
  stored(tab)
}
