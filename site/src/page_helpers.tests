// Shorthand for the tests that open the page: files of taps, and ways to read the figures back.
import test_tabs { BrowserTab, css, open_tab }
import ./rules/helpers { as_rows, header }
import ./rules/taps { Tap }

// A day that's small enough to work out by hand.
// ann and bo change at Old Market between Highfield and the Hospital, there and back.
// cy rides to Central, walks 390 m to the Museum, and changes at Central on the way home.
// di taps only once.
// ed rides to Eastbank, walks 362 m to the Arcade, and takes line 7 to nobody knows where.
pub const small_day = header + """
  ann,07:00,3,Dunes,Highfield
  bo,07:00,3,Dunes,Highfield
  ann,07:19,1,Larkhill,Old Market
  bo,07:29,1,Larkhill,Old Market
  cy,08:03,1,Larkhill,Orchard Row
  di,08:00,3,Dunes,Highfield
  ed,08:00,1,Larkhill,Westgate
  ed,08:45,7,East Pier,Arcade
  ann,17:03,1,Westgate,Hospital
  bo,17:03,1,Westgate,Hospital
  ann,17:27,3,Highfield,Old Market
  bo,17:27,3,Highfield,Old Market
  cy,17:38,2,Lighthouse,Museum
  cy,17:45,1,Westgate,Central
  """

// The small day's rows for ann.
pub const anns_day: List<Text> = [
  "ann,07:00,3,Dunes,Highfield\n",
  "ann,07:19,1,Larkhill,Old Market\n",
  "ann,17:03,1,Westgate,Hospital\n",
  "ann,17:27,3,Highfield,Old Market\n",
]

pub fn open_file(tab: BrowserTab, name: Str, text: Str) {
  tab.add_file(name, "text/csv", text.bytes)
  tab.drop_files(css(".app"), [name])
}

pub fn open_small_day() -> BrowserTab {
  tab = open_tab("/")
  open_file(tab, "small.csv", small_day)
  tab
}

pub fn open_rows(rows: [Text]) -> BrowserTab {
  tab = open_tab("/")
  open_file(tab, "rows.csv", header + rows.join(""))
  tab
}

pub fn open_taps(taps: [Tap]) -> BrowserTab { open_rows(as_rows(taps)) }

// The taps, the inferred exits and the unknown ones.
pub fn ledger_of(tab: BrowserTab) -> List<Text> { tab.texts(css(".ledger .term b")) }

// The note on the taps that were left out, if there is one. Its quote marks are drawn by CSS.
pub fn note_of(tab: BrowserTab) -> List<Text> { tab.texts(css(".ledger .left-out")) }

// A column of the load chart. It reads down the page, which is against the direction of travel on
// the inbound side.
pub fn column(tab: BrowserTab, selector: Str) -> Text {
  tab.texts(css(".load {selector}")).join(" ")
}

pub fn number_in(figure: Str) -> Int {
  figure.replace(",", "").to_int() else panic("that isn't a number")
}

pub fn download_rows(tab: BrowserTab, button: Str) -> List<Text> {
  tab.click(button)
  (tab.downloads().last() else panic("it was saved")).text().lines().map(row => "{row}")
}

// Each ride's exit and its time, or why it has none, as the download gives them.
pub fn exits_of(tab: BrowserTab) -> List<Text> {
  download_rows(tab, "Download")[1..].map(row => "{row.split(',').list()[5..].join(" ").trim()}")
}

// A card that rides line 3 at 07:00 and at 17:00, and boards a school bus too.
pub fn school_day(time: Str = "07:15", stop: Str = "Library") -> List<Text> {
  ["a,07:00,3,Dunes,Highfield\n", "a,{time},S1,Academy,{stop}\n", "a,17:00,3,Highfield,Dunes\n"]
}

// A fare system's own export, with seconds and with taps on other lines.
pub const exported: List<Text> = [
  "a,07:00:59,3,Dunes,Highfield\n",
  "r,07:10:00,Rail,,Alder Bay Station\n",
  "s,07:40,S1,Academy,Library\n",
  "a,17:00:01,3,Highfield,Old Market\n",
  "r,18:05:30, Rail ,,\n",
]

pub const exported_note = "3 taps on other lines were left out: Rail 2 and S1 1."
