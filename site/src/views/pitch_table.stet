// A row for each pitch, from the bottom, which selects it.
import fields
import extra/data_table
import ../planner
import ../rules/advice { recommend, shortfall }
import ../rules/forces { forces }
import ../rules/needs { resets, shortened_to }
import ../rules/rig { Rig }
import ../rules/route { Route }
import ./words { newtons, rigged_over, verdict }

data Row {
  index: Size,
  length: Text,
  slope: Text,
  ground: Text,
  edge: Text,
  recommended: Text,
  chosen: Text,
  effort: Text,
  resets: Text,
  verdict: Text,
  works: Bool,
  shortened: Int?,
}

Row is fields.Fields

fn row_for(index: Size, route: Route) -> Row {
  plan = route.plan_on(route.pitches[index])
  short = shortfall(plan.rig, plan)
  on_paper = if plan.is_frictionless { ", on paper" } else { "" }
  Row {
    index,
    length: "{plan.haul_length} m",
    slope: "{plan.slope}°",
    ground: plan.ground.label,
    edge: plan.edge.label,
    recommended: recommend(plan).map(rig => "{rig.title()}{on_paper}") else "No rig will do",
    chosen: "With the {plan.rig.title()}",
    effort: newtons(forces(plan.rig, plan).effort()),
    resets: resets(plan.rig, plan).with_commas(),
    verdict: verdict(short, plan),
    works: short.is_nothing(),
    shortened: shortened_to(plan.rig, plan).map(meters => Int(meters)),
  }
}

// Each column shows the Row's field of the same name. The chosen rig is named at each column that's
// about it: over the heading, or by `chosen`, which leads into them in a row that has no headings.
table PitchColumn | label: Str    | is_numeric: Bool | wraps: Bool | is_about_chosen: Bool {
  index           | "Pitch"       | true             | false       | false
  length          | "Length"      | true             | false       | false
  slope           | "Slope"       | true             | false       | false
  ground          | "Ground"      | false            | true        | false
  edge            | "Edge"        | false            | true        | false
  recommended     | "Recommended" | false            | true        | false
  chosen          | "Chosen"      | false            | false       | false
  effort          | "Effort"      | true             | false       | true
  resets          | "Resets"      | true             | false       | true
  verdict         | "Verdict"     | false            | true        | true
}

// The styles and the tests find a column by its class, such as "column-effort". No column sorts,
// since the rows keep the route's order.
live columns = PitchColumn.all.map(
  column => data_table.column(
    column.name,
    column.label,
    sortable: false,
    numeric: column.is_numeric,
    cell_class: if column.wraps { "column-{column.name} wrap" } else { "column-{column.name}" },
  )
)

pub view PitchTable(route: Route) {
  live rows = List.filled_by(route.pitches.size, index => row_for(index, route))
  live table = data_table.table(@rows, row => "{row.index}", @columns)

  <div class="pitch-table">
    <data_table.Table table={@table} label="Pitches" cards={false}>
      view header(index, _) {
        <Heading column={PitchColumn.all[index]} chosen={route.rig}/>
      }
      view cell(row, field) {
        match field {
          "index" => <button
            class="link row-link"
            aria-label="Select pitch {row.index + 1}"
            aria-current={row.index == planner.selected}
            on.click={planner.select(row.index)}
          >
            "Pitch {row.index + 1}"
          </button>
          "verdict" => {
            <span class="status" class.success={row.works} class.danger={not row.works}>
              {row.verdict}
            </span>
            if row.shortened is some(meters) { " " <span class="hint">{rigged_over(meters)}</span> }
          }
          else => "{@table.cell_text(row, field)}"
        }
      }
    </data_table.Table>
    <p class="hint">
      "Pitch 1 is at the bottom. The effort, resets and verdict are for the {route.rig.title()}."
    </p>
  </div>
}

view Heading(column: PitchColumn, chosen: Rig) {
  <th scope="col" class="column-{column.name}" class.numeric={column.is_numeric}>
    if column.is_about_chosen { <small>{chosen.title()}</small>" " }
    {column.label}
  </th>
}
