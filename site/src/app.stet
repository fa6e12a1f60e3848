import widgets/toasts
import ./views/advice_banner { AdviceBanner }
import ./views/bag_panel { BagPanel }
import ./views/earlier_plans { EarlierPlans }
import ./views/figures { GearFigures }
import ./views/friction_bar { FrictionBar }
import ./views/inputs { HaulPanel, TeamPanel }
import ./views/method { Method }
import ./views/pocket_summary { PocketSummary }
import ./views/rig_panel { RigPanel }
import ./views/rig_table { RigTable }
import ./views/route_summary { RouteSummary }
import ./views/toolbar { Toolbar }
import ./planner

view Page() {
  <div class="page">
    <Masthead/>
    <main class="workbench" class.has-route={planner.has_several_pitches}>
      if planner.has_several_pitches {
        <div class="column route-column"><RouteSummary route={planner.route}/></div>
      }
      <div class="column haul-column"><HaulPanel/></div>
      <div class="column rig-column">
        <AdviceBanner plan={planner.plan}/>
        <RigPanel plan={planner.plan}/>
        <section class="panel" aria-label="Friction and gear">
          <FrictionBar plan={planner.plan}/>
          <GearFigures plan={planner.plan}/>
        </section>
      </div>
      <div class="column team-column"><TeamPanel/><BagPanel/><EarlierPlans/></div>
      <div class="column rigs-column"><RigTable plan={planner.plan}/><Method/></div>
    </main>
    <PocketSummary plan={planner.plan}/>
    <toasts.ToastList/>
  </div>
}

view Masthead() {
  <header class="masthead">
    <img src="/icon.svg" alt="" width="44" height="44"/>
    <hgroup>
      <h1>"Rope Hauling Effort"</h1>
      <p>"How much of a rig's promised advantage survives friction?"</p>
    </hgroup>
    <Toolbar/>
  </header>
}
