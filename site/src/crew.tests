// What the page tests do and read, in the crew's terms.
import test_tabs { BrowserTab, css, open_blank_tab, open_tab, wait }

pub fn new_job() -> BrowserTab {
  tab = open_tab("/")
  tab.click("New job")
  tab
}

pub fn tick(tab: BrowserTab, properties: [Str]) {
  for name in properties { tab.click(css(".property[aria-label='{name}']")) }
}

pub fn verdict(tab: BrowserTab) -> List<Text> { tab.texts(css(".verdict > h2, .verdict > p")) }

// Whether the map draws just these pipes in this state. Each goes by the site that it leaves.
pub fn draws(tab: BrowserTab, state: Str, pipes: [Str]) -> Bool {
  tab.count(css(".pipe[data-state={state}]")) == pipes.size
    and pipes.all(name => tab.count(css(".pipe[data-state={state}][data-from='{name}']")) == 1)
}

pub fn choose(tab: BrowserTab, cover: Str) { tab.click(css(".cover[data-name={cover}]")) }

pub fn record(tab: BrowserTab, cover: Str, button: Str) {
  choose(tab, cover)
  tab.click(css(".cover-card button", text: button))
}

pub fn listed(tab: BrowserTab) -> List<Text> { tab.texts(css(".shortlist b")) }

// The covers whose rows say so.
pub fn already_up(tab: BrowserTab) -> List<Text> {
  tab.texts(css(".shortlist tbody tr:has(b)"))
    .filter(row => row.contains("already up"))
    .map(row => Text(row.cut(' ').0))
}

// The first visit has backups at 4 Pippin Close and 6 Orchard Road, and M3 running freely. The
// suspects are the 110 m from M13 to M3, in pipes of 19, 19, 29, 21 and 22 m.
pub fn orchard_road_job() -> BrowserTab { open_tab("/") }

pub fn orchard_on_a_phone() -> BrowserTab {
  tab = open_blank_tab()
  tab.add_touch_screen()
  tab.resize(412, 915)
  tab.visit("/")
  tab
}

pub fn suspect_length(tab: BrowserTab) -> Text { tab.texts(css(".verdict strong")).join("") }

pub fn step(tab: BrowserTab) -> List<Text> {
  tab.texts(css(".next-step :is(h2, .reason, .longer-hose)"))
}

// The pause keeps two presses from being a double click.
pub fn meet_nothing(tab: BrowserTab) {
  wait(1s)
  tab.click(css(".next-step button", text: "Met nothing"))
}

pub fn pay_out(tab: BrowserTab, cover: Str, paid_out: Str) {
  wait(1s)
  choose(tab, cover)
  tab.type("Paid out", paid_out)
}

pub fn jet(tab: BrowserTab, cover: Str, paid_out: Str) {
  pay_out(tab, cover, paid_out)
  tab.click("Met nothing from {cover}")
}

// `card` is ".next-step" or ".cover-card".
pub fn says_each_way(tab: BrowserTab, card: Str) -> Bool {
  tab.has_text(css(card), "The suspects lie both ways. Jet each way first.")
}

// The 40 m above M3 are ruled out, which leaves 70 m.
pub fn orchard_after_a_miss() -> BrowserTab {
  tab = orchard_road_job()
  meet_nothing(tab)
  tab
}

// Opens the Reports, and reads them.
pub fn log(tab: BrowserTab) -> List<Text> {
  tab.click(css("[role=tab]:last-child"))
  tab.texts(css(".log li"))
}
