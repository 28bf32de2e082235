// A practice call-out. A blockage is hidden, and the crew finds it by lifting covers.
import ./blockage { Report, explains }
import ./reach { Hose }
import ./sewer { Sewer }

// The blockage is in this metre of the pipe, counting from 1 at its top.
pub data Hidden { pipe: Size, metre: Int }

pub type Drill {
  network: Sewer,
  hidden: Hidden,
  pub readonly reports: List<Report> = [],
  pub readonly lifted: List<Size> = [],
  pub readonly is_cleared: Bool = false,
}
  // A drill never lies, so its reports can't conflict or rule out the blockage.
  claim explains(@network, @hidden.pipe, @reports)

pub fn Drill.new(network: Sewer, hidden: Hidden, callers: [Size]) -> Drill {
  require network.has_pipe(hidden.pipe)

  reports =
    callers.map(point => Report { point, flow: blockage.flow_at(network, point, hidden.pipe) })
  Drill { network, hidden, reports }
}

// The blockage stays a secret until it's cleared.
pub fn Drill.found(self) -> Hidden? {
  if @is_cleared { @hidden } else { none }
}

// A cover stays up once it's lifted, so it only counts once.
pub fn Drill.lift(edit self, cover: Size) {
  if @is_cleared or @lifted.has(cover) { return }
  @lifted.push(cover)
  @reports.push(Report { point: cover, flow: blockage.flow_at(@network, cover, @hidden.pipe) })
}

pub fn Drill.jet(edit self, cover: Size, hose: Hose) {
  @lift(cover)
  stretch = reach.stretch_into(@network, cover, @hidden.pipe, hose) else return
  from_bottom = @network.length(@hidden.pipe) + 1 - @hidden.metre
  needed = if stretch.enters_at_top() { @hidden.metre } else { from_bottom }
  if stretch.metres >= needed { @is_cleared = true }
}
