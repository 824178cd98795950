// What the page shows and downloads, for the page tests to share.
import csv
import test_tabs { BrowserTab, css }
import ./steps { click }

pub const both_offers: List<Text> = ["It's dry", "It's flooded"]
pub const water_question = "Has water flooded the probe?"

// The answers on the form, at the probe that she's at.
pub fn answers(tab: BrowserTab) -> List<Text> { tab.texts(css(".answered b")) }

// What the form lists there as left out of the report.
pub fn left_out(tab: BrowserTab) -> List<Text> { tab.texts(css(".set-aside li")) }

pub fn offers(tab: BrowserTab) -> List<Text> { tab.texts(css(".offer")) }

pub fn masthead_dates(tab: BrowserTab) -> List<Text> { tab.texts(css(".masthead time")) }

// The report's Result column.
pub fn results(tab: BrowserTab) -> List<Text> { tab.texts(css(".report [data-label=Result]")) }

// The cells of the Action column that aren't blank.
pub fn actions(tab: BrowserTab) -> List<Text> { tab.texts(css(".report [data-label=Action] span")) }

// A probe's row of the report.
pub fn line(tab: BrowserTab, number: Int) -> Text {
  tab.texts(css(".report tbody tr:nth-child({number}) > *")).join("|")
}

// The headline, and then the finding if that stands beneath an urgent one.
pub fn headlines(tab: BrowserTab) -> List<Text> { tab.texts(css("h1, h1 + .subhead")) }

// What the alert tells her to phone in.
pub fn alert(tab: BrowserTab) -> List<Text> { tab.texts(css(".call-alert li")) }

pub fn call_lines(tab: BrowserTab) -> List<Text> { tab.texts(css(".calls li")) }

// Downloads the CSV, and returns its cells, with the headings first.
pub fn download(tab: BrowserTab) -> List<List<Text>> {
  click(tab, "Download as CSV")
  csv.rows(tab.downloads().last()?.text() else panic("the button downloads a file"), ',')
}

// Downloads the CSV, and returns its name.
pub fn download_name(tab: BrowserTab) -> Text? {
  click(tab, "Download as CSV")
  tab.downloads().last()?.name
}

// What the map's margins say, from GP1 on.
pub fn map_notes(tab: BrowserTab) -> List<Text> { tab.texts(css(".map .notes li")) }

// Whether one of the cross-section's captions has these words.
pub fn cross_section_says(tab: BrowserTab, words: Str) -> Bool {
  tab.has_text(css(".cross-section"), words)
}
