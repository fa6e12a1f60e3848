// Every rig side by side, on the same haul and with the same pulleys.
import fields
import extra/data_table
import ../planner
import ../rules/advice { recommend, shortfall }
import ../rules/forces { forces, gain_text }
import ../rules/needs { pulleys_needed, resets, rope_needed, shortened_to }
import ../rules/plan { Plan }
import ../rules/rig { Rig, all_rigs }
import ./words { newtons, rigged_over, verdict }

// `number` is the rig's place in all_rigs, so sorting by it goes from the simplest.
data Row {
  number: Int,
  promised: Int,
  // The table's numbers don't include i128, so it sorts by a float.
  gain: F64,
  gain_shown: Text,
  effort: Int,
  pulleys: Int,
  rope: Int,
  resets: Int,
  verdict: Text,
}

Row is fields.Fields

fn row_for(number: Int, plan: Plan) -> Row {
  rig = all_rigs[number]
  found = forces(rig, plan)
  Row {
    number,
    promised: rig.promised(),
    gain: F64(found.gain),
    gain_shown: gain_text(found.gain),
    effort: found.effort(),
    pulleys: pulleys_needed(rig, plan),
    rope: rope_needed(rig, plan),
    resets: resets(rig, plan),
    verdict: verdict(shortfall(rig, plan), plan),
  }
}

live columns = [
  data_table.column("number", "Rig"),
  data_table.column("promised", "On paper", numeric: true),
  data_table.column("gain", "Real", numeric: true),
  data_table.column("effort", "Effort", numeric: true),
  data_table.column("pulleys", "Pulleys", numeric: true),
  data_table.column("rope", "Rope", numeric: true),
  data_table.column("resets", "Resets", numeric: true),
  data_table.column("verdict", "For this team"),
]

pub view RigTable(plan: Plan) {
  live rows = List.filled_by(all_rigs.size, number => row_for(number, plan))
  live table = data_table.table(@rows, row => "{row.number}", @columns, default_sort: "number")
  live best = recommend(plan)

  <section class="panel" id="rigs">
    <h2>
      "Every rig on "
      if planner.has_several_pitches { "pitch {planner.selected + 1}" } else { "this haul" }
    </h2>
    <p class="hint">
      "Simpler means fewer pulleys, then not stacked, then a smaller rig underneath. The mark on each bar is the team's {newtons(plan.team_pull())}."
    </p>
    <data_table.Table table={@table} label="Rigs" cards={false} class="pin-first">
      view cell(row, field) {
        <Cell row={row} field={field} plan={plan} best={@best}/>
      }
    </data_table.Table>
  </section>
}

view Cell(row: Row, field: Str, plan: Plan, best: Rig?) {
  rig = all_rigs[row.number]

  match field {
    "number" => <button
      class="link rig-name"
      aria-label="Show the {rig.title()}"
      aria-current={rig == plan.rig}
      on.click={show(rig)}
    >
      {rig.title()}
    </button>
    "promised" => "{row.promised}:1"
    "gain" => "{row.gain_shown}"
    "effort" => <EffortBar effort={row.effort} limit={plan.team_pull()}/>
    "pulleys" => "{row.pulleys}"
    "rope" => {
      "{row.rope} m"
      if shortened_to(rig, plan) is some(meters) {
        " "
        <span class="hint shortened">{rigged_over(meters)}</span>
      }
    }
    "resets" => "{row.resets.with_commas()}"
    else => if best == rig {
      <span class="badge primary">
        match (plan.is_frictionless, rig == plan.usual_rig) {
          (false, _) => "Recommended"
          (true, true) => "Usual, on paper"
          (true, false) => "Simplest on paper"
        }
      </span>
    } else {
      <span
        class="status"
        class.success={shortfall(rig, plan).is_nothing()}
        class.muted={not shortfall(rig, plan).is_nothing()}
      >
        {row.verdict}
      </span>
    }
  }
}

fn show(rig: Rig) {
  planner.choose(rig)
  Window.scroll_into_view("rig")
}

// The team's limit is halfway along, and a bar stops at twice that.
view EffortBar(effort: Int, limit: Int) {
  <span class="effort">
    <span class="track">
      <span
        class="fill"
        class.over={effort > limit}
        style.width="{min(100, effort * 50 / limit)}%"
      ></span>
    </span>
    <span class="amount">{newtons(effort)}</span>
  </span>
}
