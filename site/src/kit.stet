// The crew's hose, and the filters for which covers it will lift.
import ./hose_slider { HoseSlider }
import ./job
import ./reach { Hose, longest_hose }
import ./shortlist { Filters, Traffic }
import ./words

const depth_limits_cm = [400, 300, 250, 200, 150]
const digits = ascii_set("0123456789")

table busiest_label(traffic: Traffic) -> Str {
  :main_road  => "Any"
  :quiet_road => "Quiet or none"
  :off_road   => "None"
}

pub view Kit() {
  <section class="kit" aria-label="Hose and filters">
    <HoseField/>
    <FilterFields filters={job.filters}/>
  </section>
}

fn read_hose(typed: Str) -> Hose? { Hose.of(try typed.trim().to_int()) }

// The whole metres that the text begins with. It rounds down, so reach is never overstated.
fn whole_metres(typed: Str) -> Hose? {
  text = typed.trim()
  if text.starts_with(".") { return 0 }
  read_hose(text) else read_hose(text[..text.bytes.skip(0, digits)])
}

view HoseField() {
  // What was last typed in the field, which may not be a length yet. It gives way if another tab
  // changes the hose.
  var draft: Text? = none
  live shown = match @draft {
    some(typed) if (whole_metres(typed) else job.hose) == job.hose => typed
    else => "{job.hose}"
  }

  live is_unreadable = read_hose(@shown) is none

  fn take_typed(typed: Str) {
    @draft = typed
    if whole_metres(typed) is some(metres) { job.set_hose(metres) }
  }

  fn slide(metres: Hose) {
    @draft = none
    job.set_hose(metres)
  }

  <div class="hose">
    <label for="hose">"Hose length"</label>
    <HoseSlider hose={job.hose} on.slide={slide(value)}/>
    <div class="input">
      <input
        id="hose"
        inputmode="numeric"
        autocomplete="off"
        aria-invalid={@is_unreadable}
        value={@shown}
        on.input={take_typed(value)}
        on.blur={@draft = none}
      />
      "m"
    </div>
    if @is_unreadable {
      <small class="danger" role="alert">
        "Give whole metres, up to {longest_hose}. Until then it's taken as {job.hose} m."
      </small>
    }
  </div>
}

view FilterFields(filters: Filters) {
  <div class="filters">
    <label>
      "Deepest"
      <select value={filters.deepest_cm} on.change={job.set_deepest(value)}>
        <option value="">"Any"</option>
        for limit in depth_limits_cm {
          <option value={limit}>"Up to {words.depth(limit)}"</option>
        }
      </select>
    </label>
    <label>
      "Traffic"
      <select value={filters.busiest} on.change={job.set_busiest(value)}>
        for traffic in Traffic.all.reversed() {
          <option value={traffic.name}>{busiest_label(traffic)}</option>
        }
      </select>
    </label>
    <label class="private">
      "Allow private land"
      <input
        type="checkbox"
        role="switch"
        checked={filters.allows_private}
        on.change={job.set_allows_private(checked)}
      />
    </label>
  </div>
}
