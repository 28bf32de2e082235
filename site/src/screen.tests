// Reads the page back, and expects each list, figure and sentence to be true of the plain model.
import test_tabs { BrowserTab, css }
import ./crew {
  Card, already_up, buttons, draws, filtered_out, listed, longer_hose, open_card, reach_on_card,
  reaches, says_each_way, tally, verdict,
}
import ./model { Job, Seen, explanations, hose_needed, name, named }
import ./survey { sites }

pub fn expect_to_show(tab: BrowserTab, job: Job) {
  expect_fields(tab, job)
  expect_verdict(tab, job)
  expect_shortlist(tab, job)
  expect_next_step(tab, job)
  expect_each_way(tab, job)
  expect_clashes(tab, job)
}

fn expect_fields(tab: BrowserTab, job: Job) {
  expect tab.value("Hose length") == "{job.hose}"
  expect tab.value("Deepest") == (job.deepest_cm.map(limit => "{limit}") else "")
  expect tab.value("Traffic") == ["off_road", "quiet_road", "main_road"][job.busiest]
  expect tab.is_checked("Allow private land") == job.allows_private
}

// The reports as the map shows them, properties first.
pub fn ticked(tab: BrowserTab) -> List<Seen> {
  ticked_properties = ".property[aria-checked=true]"
  var seen = List<Seen>()
  signs = tab.texts(css(ticked_properties))
  for point in model.properties {
    if signs.has(sites[point].sign)
        and tab.count(css("{ticked_properties}[aria-label='{name(point)}']")) == 1 {
      seen.push(Seen { point, is_backing_up: true })
    }
  }

  for (flow, is_backing_up) in [("backing_up", true), ("running_freely", false)] {
    for point in covers_on_map(tab, "[data-flow={flow}]") {
      seen.push(Seen { point, is_backing_up })
    }
  }

  seen
}

fn covers_on_map(tab: BrowserTab, selector: Str) -> List<Size> {
  tab.texts(css(".cover{selector}")).map(sign => named("M{sign}"))
}

pub fn expect_verdict(tab: BrowserTab, job: Job) {
  suspects = job.suspects()
  heading = if not job.has_backup() {
    "Who is backing up?"
  } else if suspects.is_empty() {
    "No single blockage explains this"
  } else {
    "{suspects.size} m of pipe could hold the blockage"
  }

  expect ticked(tab).sorted_by(it => it.point)
    == job.seen.filter(it => it.jet is none).sorted_by(it => it.point)
  expect tab.texts(css(".verdict h2")) == [heading]
  pipes = model.pipes.filter(pipe => suspects.any(it => it.pipe == pipe))
  expect draws(tab, "suspect", pipes.map(pipe => sites[pipe].name[..]))
  if suspects.is_empty() { return }

  runs = model.count_runs(suspects)
  extent = if runs == 1 { "from " } else { "in {runs} separate runs: " }
  expect verdict(tab)[1].starts_with("That's {pipes.size.with_noun("pipe", "pipes")}, {extent}")
}

fn expect_shortlist(tab: BrowserTab, job: Job) {
  suspects = job.suspects()
  rows = listed(tab).map(cover => named(cover))
  expect rows.sorted() == job.shortlist() and covers_on_map(tab, ".listed") == job.shortlist()
  expect tab.is_visible("Shortlist ({rows.size})")

  expect already_up(tab) == rows.filter(cover => not job.allows(cover)).map(name)

  metres = rows.map(cover => job.reach(cover))
  expect metres == metres.sorted().reversed()
  said = metres.map(it => if it == suspects.size { "All {it} m" } else { "{it} m" })
  expect reaches(tab) == List.filled_by(rows.size, i => "{name(rows[i])} {said[i]}").join(", ")

  // The nearest suspect metre begins a metre before the hose is through it.
  away = rows.map(cover => (hose_needed(cover, suspects).min() else panic("no suspects")) - 1)
  expect tab.texts(css(".shortlist tr:has(b) > :nth-child(3)"))
    == away.map(it => if it == 0 { "On it" } else { "{it} m" })

  unusable = model.covers.filter(cover => job.reach(cover) > 0 and not job.can_use(cover))
  expect filtered_out(tab) == unusable.map(name).sorted()
}

// The covers that are named in a sentence, in order.
fn covers_in(sentence: Str) -> List<Size> {
  sentence
    .replace(",", " ")
    .replace(".", " ")
    .words()
    .list()
    .filter_map(word => model.covers.first_where(cover => name(cover) == word))
}

pub fn advised(tab: BrowserTab) -> Size? {
  covers_in(tab.texts(css(".next-step h2")).join(" ")).first()
}

// Covers may tie, so this takes the card's choice, and checks what's said of it.
fn expect_next_step(tab: BrowserTab, job: Job) {
  (suspects, listed) = (job.suspects(), job.shortlist())
  cover = advised(tab) else {
    expect listed.is_empty()
    expect_longer_hose(tab, job)
    return
  }

  expect listed.has(cover) and covers_on_map(tab, ".advised") == [cover]
  expect_hose_laid(tab, job, cover)
  [heading, reason] = tab.texts(css(".next-step :is(h2, .reason)")) else panic("a card has both")
  is_up = job.lifts([cover]) == 0
  expect is_up or job.allows(cover)
  look = if is_up {
    "Look under {name(cover)}, which is already up"
  } else {
    "Lift {name(cover)} and look"
  }

  expect buttons(tab, :green).has("Met nothing") == (heading != look and tally(tab).is_empty())
  if heading == look {
    expect_look(tab, job, cover)
    return
  }

  expect heading
    == if not is_up {
      "Lift {name(cover)} and jet"
    } else {
      "Jet from {name(cover)}, which is already up"
    }

  if job.reach(cover) == suspects.size {
    expect reason == "{job.hose_for_all(cover)} m of hose reaches every suspect pipe from here."
    expect job.lifts([cover]) == job.fewest_lifts()
    return
  }

  part = "The hose reaches {job.reach(cover)} of the {suspects.size} m from here."
  if covers_in(reason) is [second] {
    expect reason == "{part} If that doesn't clear it, {name(second)} reaches the rest."
    expect listed.has(second) and job.reach_it_together(cover, second)
    expect job.lifts([cover, second]) == job.fewest_lifts()
  } else {
    expect reason == "{part} Looking under another listed cover wouldn't narrow it down."
    expect listed.all(other => job.left_at_worst(other) == suspects.size)
    expect listed.all(
      other => (-job.reach(cover), job.lifts([cover])) <= (-job.reach(other), job.lifts([other]))
    )
    expect listed.all(first => not listed.any(other => job.reach_it_together(first, other)))
  }

  expect_longer_hose(tab, job)
}

fn expect_look(tab: BrowserTab, job: Job, cover: Size) {
  expect (job.fewest_lifts() else 2) == 2
  for other in job.shortlist() {
    expect job.reach(other) < job.suspects().size
    expect (job.left_at_worst(cover), job.lifts([cover]))
      <= (job.left_at_worst(other), job.lifts([other]))
  }

  // In a drill the page does the looking, so there are no buttons for it.
  if not tally(tab).is_empty() { return }
  expect tab.texts(css(".outcomes button")) == [
    "It's running freely leaves {job.left_by(Seen { point: cover, is_backing_up: false })} m",
    "It's backing up leaves {job.left_by(Seen { point: cover, is_backing_up: true })} m",
  ]
}

fn expect_longer_hose(tab: BrowserTab, job: Job) {
  said = longer_hose(tab)
  allowed = model.covers.filter(cover => job.can_use(cover))
  if job.suspects().is_empty() or allowed.is_empty() {
    expect said.is_empty()
    return
  }

  least = allowed.map(cover => job.hose_for_all(cover)).min() else panic("no covers")
  tied = allowed.filter(cover => job.hose_for_all(cover) == least)
  best = tied.filter(cover => tied.all(other => job.lifts([cover]) <= job.lifts([other])))
  expect best.any(cover => said == ["A {least} m hose would reach it all from {name(cover)}."])
}

// The length that "Met nothing" would record from this cover. It's 0 if there's none.
pub fn jet_length(tab: BrowserTab, job: Job, cover: Size) -> Int {
  if open_card(tab) != name(cover) { return job.hose }
  typed = tab.value("Paid out").to_int() else 0
  if typed <= job.hose { typed } else { 0 }
}

pub fn expect_each_way(tab: BrowserTab, job: Job) {
  for card in Card.all {
    cover = covers_in(tab.texts(css("{card.selector} h2")).join(" ")).first() else continue
    has_button = buttons(tab, card).has("Met nothing")
    expect says_each_way(tab, card)
      == (has_button and job.takes_two_passes(cover, jet_length(tab, job, cover)))
  }
}

fn expect_hose_laid(tab: BrowserTab, job: Job, cover: Size) {
  said = if job.reach(cover) > 0 { ["{job.reach(cover)} m in reach of {name(cover)}"] } else { [] }
  expect tab.texts(css(".reached text")) == said
}

pub fn expect_card(tab: BrowserTab, job: Job, cover: Size) {
  suspects = job.suspects()
  said = reach_on_card(tab)
  expect_each_way(tab, job)
  expect_hose_laid(tab, job, cover)
  if suspects.is_empty() {
    expect said.is_empty()
  } else if hose_needed(cover, suspects).filter(it => it <= job.hose).max() is some(paid_out) {
    reached = "Reaches {job.reach(cover)} of {suspects.size} m, with {paid_out} m of hose."
    why = if job.can_use(cover) {
      "It's already up, so it stays on the shortlist."
    } else {
      "Your filters rule it out."
    }

    expect said == [if job.allows(cover) { reached } else { "{reached} {why}" }]
  } else {
    expect said == ["A {job.hose} m hose reaches no suspect pipe from here."]
  }
}

fn agree(seen: [Seen]) -> Bool { not explanations(seen).is_empty() }

fn without(seen: [Seen], left_out: Seen) -> List<Seen> { seen.filter(it => it != left_out) }

// A conflict can be split into clashes in several ways, so this checks the ones that are shown.
fn expect_clashes(tab: BrowserTab, job: Job) {
  clashes = List.filled_by(tab.count(css(".clash")), i => {
    tab.texts(css(".clash:nth-of-type({i + 1}) li")).map(
      row => job.seen.first_where(it => row.starts_with(row_for(it)))
        else panic("nobody reported this")
    )
  })

  expect clashes.is_empty() == not job.is_in_conflict()
  rest = job.seen.filter(it => not clashes.any(clash => clash.has(it)))
  expect agree(rest)

  var marked = job.seen.filter(it => not rest.has(it))
  for i, clash in clashes {
    expect not agree(clash) and clash.all(member => agree(without(clash, member)))
    others = rest.filter(
      it => clash.any(
        member => is_like(member, it) and not agree(without(clash, member) + [copy it])
      )
    )
    marked.extend(others.filter(it => not marked.has(it)))
    said = tab.texts(css(".clash:nth-of-type({i + 1}) > p"))
    var expected: List<Text> = [sentence_for(clash)]
    if clash.any(it => it.jet is not none) {
      expected.push("The hose may have taken another branch, or passed through a soft blockage.")
    }

    if not others.is_empty() {
      expected.push("In conflict in the same way: {others.map(title).join(", ")}.")
    }

    expect said == expected

    expect tab.texts(css(".clash:nth-of-type({i + 1}) li:has(small) b"))
      == clash.filter(it => agree(without(job.seen, it))).map(it => name(it.point))
  }

  // Whichever clashes those are, the page has to name and ring every report that's in conflict.
  in_conflict = job.in_conflict()
  expect marked.all(it => in_conflict.has(it))
  expect tab.count(css(".alarm")) == Set.of(in_conflict.map(it => it.point)).size
  also = in_conflict.filter(it => not marked.has(it)).map(title)
  expect tab.texts(css(".also"))
    == if also.is_empty() { [] } else { ["Also in conflict: {also.join(", ")}."] }
}

fn is_like(one: Seen, other: Seen) -> Bool {
  one.is_backing_up == other.is_backing_up and (one.jet is none) == (other.jet is none)
}

pub fn title(seen: Seen) -> Text {
  if seen.jet is some(length) {
    "the {length} m jet from {name(seen.point)}"
  } else {
    name(seen.point)
  }
}

pub fn row_for(seen: Seen) -> Text {
  if seen.jet is some(length) { return "{name(seen.point)} jet of {length} m met nothing" }
  "{name(seen.point)} {if seen.is_backing_up { "backing up" } else { "running freely" }}"
}

fn sentence_for(clash: [Seen]) -> Text {
  cause = match clash.filter(it => it.is_backing_up).map(it => name(it.point)) {
    [one] => "{one} is backing up, so the blockage is downstream of it."
    [one, other] => "{one} and {other} are backing up, so the blockage is downstream of both."
    else => panic("a clash has one or two backups")
  }

  var jets = clash.filter(it => it.jet is not none).map(title)
  last = jets.pop()
  all_jets = last.map(it => if jets.is_empty() { it } else { "{jets.join(", ")} and {it}" })
  free = clash.filter(it => not it.is_backing_up and it.jet is none).map(title)
  match (free.size, all_jets) {
    (1, none) => "{cause} But {free[0]} runs freely through all of those pipes."
    (1, some(named_jets)) => "{cause} But {free[0]} runs freely through some of those pipes, and {named_jets} went through the rest."
    (0, some(named_jets)) => "{cause} But {named_jets} went through all of those pipes."
    else => panic("a clash has one free point, or else jets")
  }
}
