// The panels where the instructor describes the haul and the team.
import widgets/tabs
import ../planner
import ../player
import ../rules/plan { Edge, Ground }
import ../rules/rig { all_rigs }
import ../rules/setting { Setting }
import ./dial { Dial }
import ./pitch_controls { AddPitch, PitchTabs, SplitButtons }
import ./scene { Scene }
import ./words { kilograms, newtons }

pub view HaulPanel() {
  <section class="panel" id="haul" tabindex="-1">
    <header>
      <h2>
        if planner.has_several_pitches { {planner.selected_name} } else { "The haul" }
      </h2>
      <AddPitch/>
    </header>
    if planner.has_several_pitches {
      <PitchTabs/>
      <tabs.Panel id="pitches"><PitchInputs/></tabs.Panel>
    } else {
      <PitchInputs/>
    }
  </section>
}

view PitchInputs() {
  <div class="pitch-inputs">
    <Scene plan={planner.plan} climbed={player.now.climbed}/>
    <SettingDial
      setting={:load}
      badge={if planner.has_several_pitches { "every pitch" } else { "" }}
      hint="Patient, stretcher and anyone hanging on it"
    />
    <SettingDial setting={:slope}/>
    <label>
      "Ground"
      <select value={planner.plan.ground} on.change={planner.change(it => it.ground = value)}>
        for ground in Ground.all {
          <option value={ground.name}>"{ground.label} ({ground.drag}% drag)"</option>
        }
      </select>
    </label>
    <label>
      "Edge"
      <select
        aria-label="Edge"
        value={planner.plan.edge}
        on.change={planner.change(it => it.edge = value)}
      >
        for edge in Edge.all {
          <option value={edge.name}>"{edge.label} (passes on {edge.passes_on}%)"</option>
        }
      </select>
      <small>"These percentages are rough."</small>
    </label>
    if planner.plan.edge != :clear {
      <dl class="edge-tensions">
        <div><dt>"Below the edge"</dt><dd>{newtons(planner.plan.line_load())}</dd></div>
        <div><dt>"Above the edge"</dt><dd>{newtons(planner.plan.rig_load())}</dd></div>
      </dl>
    }
    <SettingDial setting={:haul_length}/>
    <SettingDial setting={:working_space} hint="How far pulleys run before they meet"/>
    <label>
      <input
        type="checkbox"
        checked={planner.plan.is_redirected}
        on.change={planner.change(it => it.is_redirected = checked)}
      />
      "Redirect to pull downhill"
    </label>
    <SplitButtons/>
  </div>
}

pub view TeamPanel() {
  <section class="panel">
    <h2>"The team"</h2>
    <SettingDial setting={:haulers}/>
    <SettingDial
      setting={:pull_each}
      hint="About {kilograms(planner.plan.pull_each)}. Allow for the altitude."
    />
    <SettingDial setting={:rope}/>
    <label>
      "Usual rig"
      <select
        aria-label="Usual rig"
        value={planner.plan.usual_rig?.title() else "None"}
        on.change={set_usual_rig(value)}
      >
        <option value="None">"None"</option>
        for rig in all_rigs key rig.title() {
          <option value={rig.title()}>{rig.title()}</option>
        }
      </select>
      <small>"Recommended wherever it works"</small>
    </label>
  </section>
}

fn set_usual_rig(title: Str) {
  usual = all_rigs.first_where(rig => rig.title() == title)
  planner.change(it => it.usual_rig = usual)
}

view SettingDial(setting: Setting, hint: Str = "", badge: Str = "") {
  <Dial
    label={setting.label}
    unit={setting.unit}
    number={setting.of_plan(planner.plan)}
    low={setting.low}
    high={setting.high}
    hint={hint}
    badge={badge}
    on.change={planner.change(it => setting.set(edit it, value))}
  />
}
