// Reads the page back, and expects each list, figure and sentence to be true of the plain model.
import test_tabs { BrowserTab, css }
import ./crew { draws }
import ./model { Job, Seen, explanations, hose_needed, metres_in, name, named }
import ./survey { sites }

pub fn expect_to_show(tab: BrowserTab, job: Job) {
  expect_fields(tab, job)
  expect_verdict(tab, job)
  expect_shortlist(tab, job)
}

fn expect_fields(tab: BrowserTab, job: Job) {
  expect tab.value("Hose length") == "{job.hose}"
  expect tab.value("Deepest") == (job.deepest_cm.map(limit => "{limit}") else "")
  expect tab.value("Traffic") == ["off_road", "quiet_road", "main_road"][job.busiest]
  expect tab.is_checked("Allow private land") == job.allows_private
}

// The reports as the map shows them, properties first.
pub fn ticked(tab: BrowserTab) -> List<Seen> {
  ticked_properties = ".property[aria-checked=true]"
  var seen = List<Seen>()
  signs = tab.texts(css(ticked_properties))
  for point in model.properties {
    if signs.has(sites[point].sign)
        and tab.count(css("{ticked_properties}[aria-label='{name(point)}']")) == 1 {
      seen.push(Seen { point, is_backing_up: true })
    }
  }

  for (flow, is_backing_up) in [("backing_up", true), ("running_freely", false)] {
    for point in covers_on_map(tab, "[data-flow={flow}]") { seen.push(Seen { point, is_backing_up }) }
  }

  seen
}

fn covers_on_map(tab: BrowserTab, selector: Str) -> List<Size> {
  tab.texts(css(".cover{selector}")).map(sign => named("M{sign}"))
}

fn expect_verdict(tab: BrowserTab, job: Job) {
  suspects = job.suspects()
  heading = if not job.has_backup() {
    "Who is backing up?"
  } else if suspects.is_empty() {
    "No single blockage explains this"
  } else {
    "{metres_in(suspects)} m of pipe could hold the blockage"
  }

  expect ticked(tab).sorted_by(it => it.point) == job.seen.sorted_by(it => it.point)
  expect tab.texts(css(".verdict h2")) == [heading]
  expect draws(tab, "suspect", suspects.map(pipe => sites[pipe].name[..]))
}

fn expect_shortlist(tab: BrowserTab, job: Job) {
  suspects = job.suspects()
  rows = crew.listed(tab).map(cover => named(cover))
  expect rows.sorted() == job.shortlist() and covers_on_map(tab, ".listed") == job.shortlist()
  expect tab.is_visible("Shortlist ({rows.size})")

  reaches = rows.map(cover => job.reach(cover))
  expect reaches == reaches.sorted().reversed()
  expect tab.texts(css(".shortlist .reaches"))
    == reaches.map(it => if it == metres_in(suspects) { "All {it} m" } else { "{it} m" })

  // The nearest suspect metre begins a metre before the hose is through it.
  away = rows.map(cover => (hose_needed(cover, suspects).min() else panic("no suspects")) - 1)
  expect tab.texts(css(".shortlist tr:has(b) > :nth-child(3)"))
    == away.map(it => if it == 0 { "On it" } else { "{it} m" })

  filtered_out = tab.texts(css(".filtered-out")).join(" ").words().list()
  expect model.covers.filter(cover => filtered_out.has(name(cover)))
    == model.covers.filter(cover => job.reach(cover) > 0 and not job.allows(cover))
}
