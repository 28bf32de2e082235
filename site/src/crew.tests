// What the page tests do and read, in the crew's terms. Anything that several files of tests read
// from the page is read here.
import test_tabs { BrowserTab, css, open_blank_tab, open_tab, wait }

// The green card says what to do next, and a cover's own card opens when it's picked.
pub table Card | selector: Str {
  green        | ".next-step"
  own          | ".cover-card"
}

// Where a test starts.

// The first visit has backups at 4 Pippin Close and 6 Orchard Road, and M3 running freely. The
// suspects are the 110 m from M13 to M3, in pipes of 19, 19, 29, 21 and 22 m.
pub fn orchard_road_job() -> BrowserTab { open_tab("/") }

// The 40 m above M3 are ruled out, which leaves 70 m.
pub fn orchard_after_a_miss() -> BrowserTab {
  tab = orchard_road_job()
  meet_nothing(tab)
  tab
}

// That rules out M2, M3 and M4, which are on the main road.
pub fn quiet_orchard() -> BrowserTab {
  tab = orchard_road_job()
  tab.type("Traffic", "Quiet or none")
  tab
}

pub fn orchard_on_a_phone() -> BrowserTab {
  tab = open_blank_tab()
  tab.add_touch_screen()
  tab.resize(412, 915)
  tab.visit("/")
  tab
}

pub fn new_job() -> BrowserTab {
  tab = open_tab("/")
  tab.click("New job")
  tab
}

pub fn practising() -> BrowserTab {
  tab = orchard_road_job()
  tab.click("Practice")
  tab
}

pub fn open_saved_job(saved: Str) -> BrowserTab {
  tab = new_job()
  tab.store(:local, "job", saved)
  tab.reload()
  tab
}

// What the crew does.

pub fn tick(tab: BrowserTab, properties: [Str]) {
  for name in properties { tab.click(css(".property[aria-label='{name}']")) }
}

pub fn choose(tab: BrowserTab, cover: Str) { tab.click(css(".cover[data-name={cover}]")) }

pub fn press_on(tab: BrowserTab, card: Card, button: Str) {
  tab.click(css("{card.selector} button", text: button))
}

pub fn record(tab: BrowserTab, cover: Str, button: Str) {
  choose(tab, cover)
  press_on(tab, :own, button)
}

// The pause keeps two presses from being a double click.
pub fn meet_nothing(tab: BrowserTab) {
  wait(1s)
  press_on(tab, :green, "Met nothing")
}

pub fn pay_out(tab: BrowserTab, cover: Str, paid_out: Str) {
  wait(1s)
  choose(tab, cover)
  tab.type("Paid out", paid_out)
}

pub fn jet(tab: BrowserTab, cover: Str, paid_out: Str) {
  pay_out(tab, cover, paid_out)
  tab.click("Met nothing from {cover}")
}

pub fn load_example(tab: BrowserTab, title: Str) {
  tab.click("Examples")
  tab.click(title)
}

pub fn show_shortlist(tab: BrowserTab) { tab.click(css("[role=tab]:first-child")) }

pub fn show_reports(tab: BrowserTab) { tab.click(css("[role=tab]:last-child")) }

// The verdict and the map.

pub fn verdict(tab: BrowserTab) -> List<Text> { tab.texts(css(".verdict > h2, .verdict > p")) }

pub fn suspect_length(tab: BrowserTab) -> Text { tab.texts(css(".verdict strong")).join("") }

// Whether the map draws just these pipes in this state. Each goes by the site that it leaves.
pub fn draws(tab: BrowserTab, state: Str, pipes: [Str]) -> Bool {
  tab.count(css(".pipe[data-state={state}]")) == pipes.size
    and pipes.all(name => tab.count(css(".pipe[data-state={state}][data-from='{name}']")) == 1)
}

// The cards.

pub fn step(tab: BrowserTab) -> List<Text> {
  tab.texts(css(".next-step :is(h2, .reason, .longer-hose)"))
}

// This is on the green card, or else in place of an empty shortlist.
pub fn longer_hose(tab: BrowserTab) -> List<Text> { tab.texts(css(".longer-hose")) }

// The name of the cover whose card is open.
pub fn open_card(tab: BrowserTab) -> Text? { tab.texts(css(".cover-card h2")).first() }

pub fn reach_on_card(tab: BrowserTab) -> List<Text> { tab.texts(css(".cover-card .reach")) }

pub fn buttons(tab: BrowserTab, card: Card) -> List<Text> {
  tab.texts(css("{card.selector} button"))
}

// Each reason that a jet was refused, with the card that gives it.
pub fn refusals(tab: BrowserTab) -> List<(Card, Text)> {
  Card.all.flat_map(
    card => tab.texts(css("{card.selector} [role=alert]")).map(reason => (card, reason))
  )
}

pub fn says_each_way(tab: BrowserTab, card: Card) -> Bool {
  tab.has_text(css(card.selector), "The suspects lie both ways. Jet each way first.")
}

// The shortlist.

pub fn listed(tab: BrowserTab) -> List<Text> { tab.texts(css(".shortlist b")) }

pub fn rows(tab: BrowserTab) -> List<Text> { tab.texts(css(".shortlist tbody tr:has(b)")) }

pub fn row(tab: BrowserTab, cover: Str) -> Text? {
  rows(tab).first_where(it => it.starts_with("{cover} "))
}

// Each listed cover with what it reaches, as in "M4 All 43 m, M3 40 m".
pub fn reaches(tab: BrowserTab) -> Text {
  (covers, metres) = (listed(tab), tab.texts(css(".shortlist .reaches")))
  expect metres.size == covers.size
  List.filled_by(covers.size, i => "{covers[i]} {metres[i]}").join(", ")
}

// The covers whose rows say so.
pub fn already_up(tab: BrowserTab) -> List<Text> {
  rows(tab).filter(it => it.contains("already up")).map(it => Text(it.cut(' ').0))
}

// The covers under "In reach but filtered out", sorted as text.
pub fn filtered_out(tab: BrowserTab) -> List<Text> {
  var named = List<Text>()
  for word in tab.texts(css(".filtered-out")).join(" ").words() {
    if word.starts_with("M") { named.push(word) }
  }

  named.sorted()
}

// The reports, and what's saved.

// Opens the Reports, and reads them.
pub fn log(tab: BrowserTab) -> List<Text> {
  show_reports(tab)
  tab.texts(css(".log li"))
}

// The site of each of the Reports, which have to be open.
pub fn logged_sites(tab: BrowserTab) -> List<Text> { tab.texts(css(".log b")) }

// This is read from the tab's label, so it presses nothing.
pub fn report_count(tab: BrowserTab) -> Int? {
  label = tab.texts(css("[role=tab]:last-child")).join("")
  (try (try label.strip_prefix("Reports (")).strip_suffix(")")).to_int()
}

pub fn saved_job(tab: BrowserTab) -> Text? { tab.stored(:local, "job") }

// The count of lifts, which only a drill shows.
pub fn tally(tab: BrowserTab) -> List<Text> { tab.texts(css(".tally")) }
