// A practice call-out. A blockage is hidden, and the crew finds it by lifting covers.
import ./blockage { Report, explains }
import ./findings
import ./jets
import ./reach { Hose, hose_needed }
import ./sewer { Place, Sewer, Span, is_in }

pub type Drill {
  network: Sewer,
  hidden: Place,
  pub readonly reports: List<Report> = [],
  pub readonly lifted: List<Size> = [],
  pub readonly is_cleared: Bool = false,
}
  // A drill never lies, so its reports can't conflict or rule out the blockage.
  claim explains(@network, @hidden, @reports)
  claim @network.has_place(@hidden)

pub fn Drill.new(network: Sewer, hidden: Place, callers: [Size]) -> Drill {
  require network.has_place(hidden)
  claim result.network == network and result.hidden == hidden
  claim result.lifted.is_empty() and not result.is_cleared

  reports =
    callers.map(point => blockage.tick(point, blockage.flow_at(network, point, hidden.pipe)))
  Drill { network, hidden, reports }
}

// The blockage stays a secret until it's cleared.
pub fn Drill.found(self) -> Place? {
  claim if @is_cleared { result == @hidden } else { result is none }

  if @is_cleared { @hidden } else { none }
}

// A cover stays up once it's lifted, so it only counts once.
pub fn Drill.lift(edit self, cover: Size) {
  // A look neither moves the blockage nor clears it.
  claim identical(self, Drill { ..old self, reports: @reports, lifted: @lifted })
  claim @lifted
    == old @lifted + if old @is_cleared or old @lifted.has(cover) { [] } else { [cover] }

  if @is_cleared or @lifted.has(cover) { return }
  @lifted.push(cover)
  @reports.push(blockage.tick(cover, blockage.flow_at(@network, cover, @hidden.pipe)))
}

pub fn Drill.jet(edit self, cover: Size, hose: Hose) {
  require cover < @network.size()

  // A jet clears the blockage just when that's within the hose's length of the cover.
  claim @is_cleared
    == (old @is_cleared or hose_needed(@network, cover, @hidden.pipe, @hidden.metre) <= hose)
  claim @hidden == old @hidden and @network == old @network
  claim @lifted
    == old @lifted + if old @is_cleared or old @lifted.has(cover) { [] } else { [cover] }

  // A miss records itself, so nothing that it reached is left suspect.
  claim every place: Place {
    if not @is_cleared and hose_needed(@network, cover, place.pipe, place.metre) <= hose {
      not is_in(findings.verdict(@network, @reports).suspects(), place)
    }
  }

  if @is_cleared { return }
  @lift(cover)
  blocked = Span { pipe: @hidden.pipe, from: @hidden.metre - 1, to: @hidden.metre }
  if reach.stretch_into(@network, cover, blocked, hose) is not none {
    @is_cleared = true
    return
  }

  suspects = findings.verdict(@network, @reports).suspects()
  if jets.missed(@network, suspects, cover, hose) is some(report) { @reports.push(report) }
}
