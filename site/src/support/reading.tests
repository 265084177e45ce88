// Steps for the page tests that fill a line book, read one, or open a link.
import test_tabs { BrowserTab, becomes_true, css }
import ../play/feat { Feat }
import ./playing { wait_for_screen, wait_out_double_press }

// Saves a line as the page would have.
pub fn shelve(tab: BrowserTab, feat: Feat, place: Int, is_starred: Bool = false) {
  fields = `"is_friends":false,"is_flown":false`
  text = "\{\"feat\":\"{feat.write()}\",\"place\":{place},\"is_starred\":{is_starred},{fields}}"
  tab.store_file("lines/{feat.name()}", text.bytes)
}

// This starts at the menu.
pub fn open_book(tab: BrowserTab) {
  tab.click("Line book")
  expect becomes_true(1s, () => tab.count(css(".book")) == 1)
}

pub fn close_book(tab: BrowserTab) {
  tab.click("Close the book")
  wait_out_double_press()
}

pub fn leave(tab: BrowserTab) {
  tab.click("Pause")
  tab.click(css("dialog .row button:not(.primary)"))
  wait_out_double_press()
}

// One of an entry's buttons, counting from 1 at the top.
pub fn button(row: Int, label: Str) -> Text { css(".entry:nth-child({row}) button", text: label) }

// The heading's count, and then each entry, with * for a star and + for a tick.
pub fn book(tab: BrowserTab) -> List<Text> {
  (titles, words) = (tab.texts(css(".entry h3")), tab.texts(css(".entry .words")))
  starred = tab.texts(css(".entry:has([aria-pressed=true]) .words"))
  flown = tab.texts(css(".entry:has(.flown) .words"))
  tab.texts(css(".book h2 small")) + List.filled_by(words.size, i => {
    star = if starred.has(words[i]) { "*" } else { "" }
    "{star}{if flown.has(words[i]) { "+" } else { "" }}{titles[i]}: {words[i]}"
  })
}

// This starts and ends at the menu.
pub fn read_book(tab: BrowserTab) -> List<Text> {
  open_book(tab)
  shown = book(tab)
  close_book(tab)
  shown
}

// In a tab that has the page, this changes the address without a reload.
pub fn open_link(tab: BrowserTab, text: Str) {
  tab.visit("/#{text}")
  tab.set_frame_rate(10)
  wait_for_screen()
}

// One of the buttons in a link's dialog.
pub fn sent_button(label: Str) -> Text { css(".sent button", text: label) }
