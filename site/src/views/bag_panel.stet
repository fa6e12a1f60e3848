// The team's pulleys, each with its efficiency, in the order in which they're rigged.
import icons { Icon }
import extra/sortable { Sortable }
import ../planner
import ../rules/bag { Bag, Pulley, Tag, carabiner_efficiency }
import ../rules/whole_route { spare_pulleys }
import ./dial { Dial }
import ./offers { BestOrderOffer }
import ./press

const new_pulley_efficiency = 90

live carried = planner.plan.bag
live spares = spare_pulleys(planner.route)

fn reorder(move: sortable.Move<Tag>) {
  press.finish_entry()
  planner.change(it => {
    var pulleys = copy it.bag.pulleys
    move.apply(edit pulleys, pulley => pulley.tag)
    it.bag = Bag { pulleys }
  })
}

fn add(efficiency: Int) { planner.change(it => it.bag = it.bag.adding(efficiency)) }

pub view BagPanel() {
  <section class="panel" tabindex="-1">
    <h2>"Pulley bag"</h2>
    <p class="hint">
      if @carried.pulleys.is_empty() {
        "The bag is empty, so the team can only haul directly."
      } else if planner.plan.is_frictionless {
        "With zero friction on, every pulley counts as 100%."
      } else {
        "Pulleys are rigged in this order, starting nearest the haulers. Drag one to move it."
      }
    </p>
    <Sortable
      items={@carried.pulleys}
      id={pulley => pulley.tag}
      name={pulley => "pulley {pulley.letter()}"}
      label="Pulleys"
      by_handle_only
      on.move={reorder(value)}
    >
      view row(pulley) { <PulleyRow pulley={pulley}/> }
    </Sortable>
    <div class="buttons">
      <button
        class="small"
        aria-label="Add a pulley"
        disabled={@carried.is_full()}
        on.click={add(new_pulley_efficiency)}
      >
        <Icon name={icons.plus}/>"Pulley"
      </button>
      <button
        class="small"
        aria-label="Add a carabiner"
        disabled={@carried.is_full()}
        on.click={add(carabiner_efficiency)}
      >
        <Icon name={icons.plus}/>"Carabiner"
      </button>
    </div>
    if @carried.is_full() { <p class="hint">"No rig here can use more than these."</p> }
    <BestOrderOffer plan={planner.plan}/>
  </section>
}

view PulleyRow(pulley: Pulley) {
  <div class="pulley">
    <Dial
      label="Pulley {pulley.letter()}"
      badge={if @spares.has(pulley) { "spare" } else { "" }}
      unit="%"
      number={pulley.efficiency}
      low={10}
      high={100}
      on.change={planner.change(it => it.bag = it.bag.with_efficiency(pulley.tag, value))}
    />
    <button
      class="ghost icon small"
      aria-label="Remove pulley {pulley.letter()}"
      on.click={planner.change(it => it.bag = it.bag.without(pulley.tag))}
    >
      <Icon name={icons.x}/>
    </button>
  </div>
}
