// The round that's saved in a browser, for the page tests to read and to put there.
import json
import test_tabs { BrowserTab }
import ./round { Round }
import ./steps { open_screen }

// The page has its own copy of this, so that changing its key fails the tests.
const storage_key = "probe-round"

pub fn saved_text(tab: BrowserTab) -> Text? { tab.stored(:unsent, storage_key) }

// The page takes this for another tab's save. Unless `is_heard`, it hasn't had word of it yet.
pub fn put_save(tab: BrowserTab, text: Str?, is_heard: Bool = true) {
  tab.store(:unsent, storage_key, text, is_heard: is_heard)
}

// If two tabs have browsers of their own, a test decides when and how one's saves reach the other.
pub fn pass_save(from: BrowserTab, to: BrowserTab, is_heard: Bool = true) {
  put_save(to, saved_text(from), is_heard: is_heard)
}

// Opens the page in a browser that has this text saved.
pub fn open_save(text: Str, is_touch: Bool = false) -> BrowserTab {
  tab = open_screen(1280, 800, is_touch)
  put_save(tab, text)
  tab.reload()
  tab
}

// Opens a round of March 1, as it was saved before there were calls.
pub fn open_round(round: Round, is_touch: Bool = false) -> BrowserTab {
  open_save(`{"begun_on":"2027-03-01","round":` + json.encode(round) + "}", is_touch: is_touch)
}
