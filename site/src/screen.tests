// Reads the page back, and expects each list, figure and sentence to be true of the plain model.
import test_tabs { BrowserTab, css }
import ./crew { draws }
import ./model { Job, Seen, explanations, hose_needed, metres_in, name, named }
import ./survey { sites }

pub fn expect_to_show(tab: BrowserTab, job: Job) {
  expect_fields(tab, job)
  expect_verdict(tab, job)
  expect_shortlist(tab, job)
  expect_next_step(tab, job)
  expect_clashes(tab, job)
}

fn expect_fields(tab: BrowserTab, job: Job) {
  expect tab.value("Hose length") == "{job.hose}"
  expect tab.value("Deepest") == (job.deepest_cm.map(limit => "{limit}") else "")
  expect tab.value("Traffic") == ["off_road", "quiet_road", "main_road"][job.busiest]
  expect tab.is_checked("Allow private land") == job.allows_private
}

// The reports as the map shows them, properties first.
pub fn ticked(tab: BrowserTab) -> List<Seen> {
  ticked_properties = ".property[aria-checked=true]"
  var seen = List<Seen>()
  signs = tab.texts(css(ticked_properties))
  for point in model.properties {
    if signs.has(sites[point].sign)
        and tab.count(css("{ticked_properties}[aria-label='{name(point)}']")) == 1 {
      seen.push(Seen { point, is_backing_up: true })
    }
  }

  for (flow, is_backing_up) in [("backing_up", true), ("running_freely", false)] {
    for point in covers_on_map(tab, "[data-flow={flow}]") {
      seen.push(Seen { point, is_backing_up })
    }
  }

  seen
}

fn covers_on_map(tab: BrowserTab, selector: Str) -> List<Size> {
  tab.texts(css(".cover{selector}")).map(sign => named("M{sign}"))
}

fn expect_verdict(tab: BrowserTab, job: Job) {
  suspects = job.suspects()
  heading = if not job.has_backup() {
    "Who is backing up?"
  } else if suspects.is_empty() {
    "No single blockage explains this"
  } else {
    "{metres_in(suspects)} m of pipe could hold the blockage"
  }

  expect ticked(tab).sorted_by(it => it.point) == job.seen.sorted_by(it => it.point)
  expect tab.texts(css(".verdict h2")) == [heading]
  expect draws(tab, "suspect", suspects.map(pipe => sites[pipe].name[..]))
}

fn expect_shortlist(tab: BrowserTab, job: Job) {
  suspects = job.suspects()
  rows = crew.listed(tab).map(cover => named(cover))
  expect rows.sorted() == job.shortlist() and covers_on_map(tab, ".listed") == job.shortlist()
  expect tab.is_visible("Shortlist ({rows.size})")

  reaches = rows.map(cover => job.reach(cover))
  expect reaches == reaches.sorted().reversed()
  expect tab.texts(css(".shortlist .reaches"))
    == reaches.map(it => if it == metres_in(suspects) { "All {it} m" } else { "{it} m" })

  // The nearest suspect metre begins a metre before the hose is through it.
  away = rows.map(cover => (hose_needed(cover, suspects).min() else panic("no suspects")) - 1)
  expect tab.texts(css(".shortlist tr:has(b) > :nth-child(3)"))
    == away.map(it => if it == 0 { "On it" } else { "{it} m" })

  filtered_out = tab.texts(css(".filtered-out")).join(" ").words().list()
  expect model.covers.filter(cover => filtered_out.has(name(cover)))
    == model.covers.filter(cover => job.reach(cover) > 0 and not job.allows(cover))
}

// The covers that are named in a sentence, in order.
fn covers_in(sentence: Str) -> List<Size> {
  sentence
    .replace(",", " ")
    .replace(".", " ")
    .words()
    .list()
    .filter_map(word => model.covers.first_where(cover => name(cover) == word))
}

pub fn advised(tab: BrowserTab) -> Size? {
  covers_in(tab.texts(css(".next-step h2")).join(" ")).first()
}

// Covers may tie, so this takes the card's choice, and checks what's said of it.
fn expect_next_step(tab: BrowserTab, job: Job) {
  (suspects, listed) = (job.suspects(), job.shortlist())
  cover = advised(tab) else {
    expect listed.is_empty()
    expect_longer_hose(tab, job)
    return
  }

  expect listed.has(cover) and covers_on_map(tab, ".advised") == [cover]
  expect_hose_laid(tab, job, cover)
  [heading, reason] = tab.texts(css(".next-step :is(h2, .reason)")) else panic("a card has both")
  if heading == "Lift {name(cover)} and look" {
    expect_look(tab, job, cover)
    return
  }

  expect heading
    == if job.at(cover) is none {
      "Lift {name(cover)} and jet"
    } else {
      "Jet from {name(cover)}, which is already up"
    }

  if job.reach(cover) == metres_in(suspects) {
    expect reason == "{job.hose_for_all(cover)} m of hose reaches every suspect pipe from here."
    expect job.lifts([cover]) == job.fewest_lifts()
    return
  }

  part = "The hose reaches {job.reach(cover)} of the {metres_in(suspects)} m from here."
  if covers_in(reason) is [second] {
    expect reason == "{part} If that doesn't clear it, {name(second)} reaches the rest."
    expect listed.has(second) and job.reach_it_together(cover, second)
    expect job.lifts([cover, second]) == job.fewest_lifts()
  } else {
    expect reason == "{part} Looking under another listed cover wouldn't narrow it down."
    expect listed.all(other => job.left_at_worst(other) == metres_in(suspects))
    expect listed.all(
      other => (-job.reach(cover), job.lifts([cover])) <= (-job.reach(other), job.lifts([other]))
    )
    expect listed.all(first => not listed.any(other => job.reach_it_together(first, other)))
  }

  expect_longer_hose(tab, job)
}

fn expect_look(tab: BrowserTab, job: Job, cover: Size) {
  expect (job.fewest_lifts() else 2) == 2
  for other in job.shortlist() {
    expect job.reach(other) < metres_in(job.suspects())
    expect job.left_at_worst(cover) <= job.left_at_worst(other)
  }

  // In a drill the page does the looking, so there are no buttons for it.
  if tab.count(css(".tally")) > 0 { return }
  expect tab.texts(css(".outcomes button")) == [
    "It's running freely leaves {job.left_by(Seen { point: cover, is_backing_up: false })} m",
    "It's backing up leaves {job.left_by(Seen { point: cover, is_backing_up: true })} m",
  ]
}

fn expect_longer_hose(tab: BrowserTab, job: Job) {
  said = tab.texts(css(".longer-hose"))
  allowed = model.covers.filter(cover => job.allows(cover))
  if job.suspects().is_empty() or allowed.is_empty() {
    expect said.is_empty()
    return
  }

  least = allowed.map(cover => job.hose_for_all(cover)).min() else panic("no covers")
  tied = allowed.filter(cover => job.hose_for_all(cover) == least)
  best = tied.filter(cover => tied.all(other => job.lifts([cover]) <= job.lifts([other])))
  expect best.any(cover => said == ["A {least} m hose would reach it all from {name(cover)}."])
}

fn expect_hose_laid(tab: BrowserTab, job: Job, cover: Size) {
  said = if job.reach(cover) > 0 { ["{job.reach(cover)} m in reach of {name(cover)}"] } else { [] }
  expect tab.texts(css(".reached text")) == said
}

pub fn expect_card(tab: BrowserTab, job: Job, cover: Size) {
  suspects = job.suspects()
  said = tab.texts(css(".cover-card .reach"))
  expect_hose_laid(tab, job, cover)
  if suspects.is_empty() {
    expect said.is_empty()
  } else if hose_needed(cover, suspects).filter(it => it <= job.hose).max() is some(paid_out) {
    reached = "Reaches {job.reach(cover)} of {metres_in(suspects)} m, with {paid_out} m of hose."
    expect said == [if job.allows(cover) { reached } else { "{reached} Your filters rule it out." }]
  } else {
    expect said == ["A {job.hose} m hose reaches no suspect pipe from here."]
  }
}

fn agree(seen: [Seen]) -> Bool { not explanations(seen).is_empty() }

fn without(seen: [Seen], left_out: Seen) -> List<Seen> { seen.filter(it => it != left_out) }

// A conflict can be split into clashes in several ways, so this checks the ones that are shown.
fn expect_clashes(tab: BrowserTab, job: Job) {
  clashes = List.filled_by(tab.count(css(".clash")), i => {
    tab.texts(css(".clash:nth-of-type({i + 1}) b"))
      .map(site => job.at(named(site)) else panic("nobody reported this"))
  })

  expect clashes.is_empty() == not job.is_in_conflict()
  rest = job.seen.filter(it => not clashes.any(clash => clash.has(it)))
  expect agree(rest)

  var marked = job.seen.filter(it => not rest.has(it))
  for i, clash in clashes {
    expect not agree(clash) and clash.all(member => agree(without(clash, member)))
    others = rest.filter(it => clash.any(member => not agree(without(clash, member) + [it])))
    marked.extend(others.filter(it => not marked.has(it)))
    said = tab.texts(css(".clash:nth-of-type({i + 1}) > p"))
    if others.is_empty() {
      expect said == [sentence_for(clash)]
    } else {
      names = others.map(it => name(it.point)).join(", ")
      expect said == [sentence_for(clash), "In conflict in the same way: {names}."]
    }

    expect tab.texts(css(".clash:nth-of-type({i + 1}) li:has(small) b"))
      == clash.filter(it => agree(without(job.seen, it))).map(it => name(it.point))
  }

  // Whichever clashes those are, the page has to name and ring every report that's in conflict.
  in_conflict = job.in_conflict()
  expect marked.all(it => in_conflict.has(it)) and tab.count(css(".alarm")) == in_conflict.size
  also = in_conflict.filter(it => not marked.has(it)).map(it => name(it.point))
  expect tab.texts(css(".also"))
    == if also.is_empty() { [] } else { ["Also in conflict: {also.join(", ")}."] }
}

fn sentence_for(clash: [Seen]) -> Text {
  [free] = clash.filter(it => not it.is_backing_up) else panic("a clash has one free point")
  cause = match clash.filter(it => it.is_backing_up).map(it => name(it.point)) {
    [one] => "{one} is backing up, so the blockage is downstream of it."
    [one, other] => "{one} and {other} are backing up, so the blockage is downstream of both."
    else => panic("a clash has one or two backups")
  }

  "{cause} But {name(free.point)} runs freely through all of those pipes."
}
