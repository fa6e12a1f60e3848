// The panels where the instructor describes the haul and the team.
import ../planner
import ../player
import ../rules/plan { Ground }
import ../rules/setting { Setting }
import ./dial { Dial }
import ./scene { Scene }
import ./words { kilograms }

pub view HaulPanel() {
  <section class="panel">
    <h2>"The haul"</h2>
    <Scene plan={planner.plan} climbed={player.now.climbed}/>
    <SettingDial setting={:load} hint="Patient, stretcher and anyone hanging on it"/>
    <SettingDial setting={:slope}/>
    <label>
      "Ground"
      <select value={planner.plan.ground} on.change={planner.change(it => it.ground = value)}>
        for ground in Ground.all {
          <option value={ground.name}>"{ground.label} ({ground.drag}% drag)"</option>
        }
      </select>
    </label>
    <SettingDial setting={:haul_length}/>
    <SettingDial setting={:working_space} hint="How far pulleys run before they meet"/>
    <label>
      <input
        type="checkbox"
        checked={planner.plan.is_redirected}
        on.change={planner.change(it => it.is_redirected = checked)}
      />
      "Redirect to pull downhill"
    </label>
  </section>
}

pub view TeamPanel() {
  <section class="panel">
    <h2>"The team"</h2>
    <SettingDial setting={:haulers}/>
    <SettingDial
      setting={:pull_each}
      hint="About {kilograms(planner.plan.pull_each)}. Allow for the altitude."
    />
    <SettingDial setting={:rope}/>
  </section>
}

view SettingDial(setting: Setting, hint: Str = "") {
  <Dial
    label={setting.label}
    unit={setting.unit}
    number={setting.of_plan(planner.plan)}
    low={setting.low}
    high={setting.high}
    hint={hint}
    on.change={planner.change(it => setting.set(edit it, value))}
  />
}
