// A row for each pitch, from the bottom, which selects it.
import fields
import extra/data_table
import ../planner
import ../rules/advice { recommend, shortfall }
import ../rules/forces { forces }
import ../rules/needs { resets, shortened_to }
import ../rules/route { Route }
import ./words { newtons, rigged_over, verdict }

data Row {
  index: Size,
  length: Text,
  slope: Text,
  ground: Text,
  edge: Text,
  recommended: Text,
  chosen: Text,
  effort: Text,
  resets: Text,
  verdict: Text,
  works: Bool,
  shortened: Int?,
}

Row is fields.Fields

fn row_for(index: Size, route: Route) -> Row {
  plan = route.plan_on(route.pitches[index])
  short = shortfall(plan.rig, plan)
  on_paper = if plan.is_frictionless { ", on paper" } else { "" }
  Row {
    index,
    length: "{plan.haul_length} m",
    slope: "{plan.slope}°",
    ground: plan.ground.label,
    edge: plan.edge.label,
    recommended: recommend(plan).map(rig => "{rig.title()}{on_paper}") else "No rig will do",
    chosen: "With the {plan.rig.title()}",
    effort: newtons(forces(plan.rig, plan).effort()),
    resets: resets(plan.rig, plan).with_commas(),
    verdict: verdict(short, plan),
    works: short.is_nothing(),
    shortened: shortened_to(plan.rig, plan).map(meters => Int(meters)),
  }
}

// The rows keep the route's order.
live columns = [
  data_table.column("index", "Pitch", sortable: false),
  data_table.column("length", "Length", sortable: false, numeric: true),
  data_table.column("slope", "Slope", sortable: false, numeric: true),
  data_table.column("ground", "Ground", sortable: false, cell_class: "wrap"),
  data_table.column("edge", "Edge", sortable: false, cell_class: "wrap"),
  data_table.column("recommended", "Recommended", sortable: false, cell_class: "wrap"),
  data_table.column("chosen", "Chosen", sortable: false, cell_class: "chosen"),
  data_table.column("effort", "Effort", sortable: false, numeric: true),
  data_table.column("resets", "Resets", sortable: false, numeric: true),
  data_table.column("verdict", "Verdict", sortable: false, cell_class: "wrap"),
]

pub view PitchTable(route: Route) {
  live rows = List.filled_by(route.pitches.size, index => row_for(index, route))
  live table = data_table.table(@rows, row => "{row.index}", @columns)

  <div class="pitch-table">
    <data_table.Table table={@table} label="Pitches" cards={false}>
      view header(index, column) {
        if column.field is "effort" | "resets" | "verdict" {
          <th scope="col" class.numeric={column.numeric}>
            <small>{route.rig.title()}</small>" {column.label}"
          </th>
        } else {
          <data_table.Header table={@table} index={index} column={column}/>
        }
      }
      view cell(row, field) {
        match field {
          "index" => <button
            class="link row-link"
            aria-label="Select pitch {row.index + 1}"
            aria-current={row.index == planner.selected}
            on.click={planner.select(row.index)}
          >
            "Pitch {row.index + 1}"
          </button>
          "verdict" => {
            <span class="status" class.success={row.works} class.danger={not row.works}>
              {row.verdict}
            </span>
            if row.shortened is some(meters) { " " <span class="hint">{rigged_over(meters)}</span> }
          }
          else => "{@table.cell_text(row, field)}"
        }
      }
    </data_table.Table>
    <p class="hint">
      "Pitch 1 is at the bottom. The effort, resets and verdict are for the {route.rig.title()}."
    </p>
  </div>
}
