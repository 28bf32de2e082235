// The shortlist, and the covers that only the filters keep off it.
import fields
import extra/data_table
import ./answer
import ./job
import ./next_step { LongerHose }
import ./shortlist { Candidate }
import ./survey { sites }
import ./town
import ./words

data Row { name: Text, reaches: Int, away: Int, depth_cm: Int }
Row is fields.Fields

fn row_for(listed: Candidate) -> Row {
  Row {
    name: town.name(listed.cover.point),
    reaches: listed.metres,
    away: listed.away(),
    depth_cm: listed.cover.depth_cm,
  }
}

pub view ShortlistTable() {
  live columns = [
    data_table.column("name", "Cover"),
    data_table.column("reaches", "Reaches", width: 92),
    data_table.column("away", "Away", width: 72),
    data_table.column("depth_cm", "Depth", width: 76),
  ]
  live table =
    data_table.table(answer.shortlisted.map(row_for), row => row.name, @columns, is_paged: false)

  <div class="shortlist">
    if answer.shortlisted.is_empty() {
      <div class="nothing"><p>{why_empty()}</p><LongerHose/></div>
    } else {
      <data_table.Table table={@table} label="Shortlist" cards={false}>
        view cell(row, field) {
          match field {
            "name" => <CoverCell point={town.point(row.name)}/>
            "reaches" => <ReachCell metres={row.reaches}/>
            "away" => if row.away == 0 { "On it" } else { "{row.away} m" }
            else => "{words.depth(row.depth_cm)}"
          }
        }
      </data_table.Table>
    }
    if not answer.filtered_out.is_empty() {
      <p class="filtered-out">
        "In reach but filtered out: "
        {
          answer.filtered_out
            .map(cover => "{town.name(cover.point)} ({words.objections(cover, job.filters)})")
            .join(", ")
        }
      </p>
    }
  </div>
}

fn why_empty() -> Text {
  match answer.verdict {
    :no_backups => "Covers are listed here once something is backing up."
    :in_conflict(_) => "There's no shortlist while the reports conflict."
    :narrowed(_) if answer.filtered_out.is_empty() =>
      "A {job.hose} m hose doesn't reach a suspect pipe from any cover."
    :narrowed(_) => "No cover in reach passes the filters."
  }
}

view CoverCell(point: Size) {
  site = sites[point]

  <button
    class="plain row-link"
    aria-label="Show {site.name}"
    aria-current={job.chosen?.point == point}
    on.click={job.choose(point)}
  >
    <b>{site.name}</b>
    " "
    <span class="street">{site.street.label}</span>
  </button>
  <div class="hazards">
    <span class.warning={site.street.traffic == :main_road}>{site.street.traffic.label}</span>
    if site.street.is_private { ", " <span class="private">"private land"</span> }
    if job.flow_at(point) is some(flow) {
      ", " <span data-flow={flow.name}>{words.flow(flow)}</span>
    }
    if answer.is_listed_for_being_up(point) { ", " <span class="already-up">"already up"</span> }
  </div>
}

view ReachCell(metres: Int) {
  <span class="reaches">
    if metres == answer.suspect_metres { "All {metres} m" } else { "{metres} m" }
  </span>
  <div class="gauge" aria-hidden="true">
    <div style.width="{metres * 100 / max(answer.suspect_metres, 1)}%"></div>
  </div>
}
