// What the page offers to change for the team: the order of its pulleys, or a pitch that's too
// long.
import widgets/toasts
import ../planner
import ../rules/order { Offer, best_order, order_to_offer }
import ../rules/plan { Plan }
import ../rules/rig { Rig }
import ../rules/split { pieces_to_offer }
import ../rules/spoiling { Spoiled, spoiled_by }
import ./press
import ./replacing { split_pitch }

// This goes under the banner that names the recommended rig.
pub view OtherOrderOffer(plan: Plan, recommended: Rig?) {
  if order_to_offer(plan, recommended) is some(offer) {
    <div class="offer other-order" role="status">
      <Reordering plan={plan} rig={offer.rig} label="Reorder and show it">
        <p>"But with the pulleys in another order, the {outcome(offer)}."</p>
      </Reordering>
    </div>
  }
}

fn outcome(offer: Offer) -> Text {
  match offer.benefit {
    :a_rig_that_works => "{offer.rig.title()} would work"
    :a_simpler_rig => "simpler {offer.rig.title()} would work"
    :fewer_haulers(haulers) => "{offer.rig.title()} would need {haulers} haulers"
  }
}

// This goes at the foot of the bag.
pub view BestOrderOffer(plan: Plan) {
  <Reordering plan={plan} rig={plan.rig} label="Use the best order" is_small>
    <p class="hint">"Another order would make the {plan.rig.title()} easier to pull."</p>
  </Reordering>
}

// The reason to put the pulleys in this rig's best order, a warning of what that would spoil, and
// the button that does it. There's nothing to draw if they're in that order already.
view Reordering(plan: Plan, rig: Rig, label: Str, children: view(), is_small: Bool = false) {
  live order = best_order(rig, plan)
  live is_another_order = @order != plan.bag
  live spoiled: List<Spoiled> = if @is_another_order {
    spoiled_by(@order, planner.route)
  } else {
    []
  }

  // A typed number counts just before the click, and can change the warning.
  live warned_of = press.snapshot(@spoiled)

  if @is_another_order {
    <div class="reasons">
      children()
      if not @spoiled.is_empty() { <strong class="spoils">{warning(@spoiled)}</strong> }
    </div>
    <button
      class.small={is_small}
      on.mousedown={@warned_of.remember()}
      on.click={reorder_for(rig, @warned_of.before(event))}
    >
      {label}
    </button>
  }
}

fn reorder_for(rig: Rig, warned_of: [Spoiled]) {
  (route, index) = planner.latest()
  order = best_order(rig, route.plan_on(route.pitches[index]))
  spoiled = spoiled_by(order, route)
  if spoiled.all(one => warned_of.has(one)) {
    planner.change(it => (it.bag, it.rig) = (order, rig))
  } else {
    toasts.show("The pulleys weren't moved. {warning(spoiled)}")
  }
}

fn warning(spoiled: [Spoiled]) -> Text {
  var pitches = Map<Text, List<Text>>()
  for one in spoiled {
    pitches.get_or_insert(one.rig.title(), []).push("{one.index + 1}")
  }

  harms = pitches.map((title, numbers) => "the {title} too heavy{on_pitches(numbers)}")
  "That would make {harms.join(", and ")}."
}

fn on_pitches(numbers: [Text]) -> Text {
  if not planner.has_several_pitches { return "" }
  last = numbers.size - 1
  if last == 0 { return " on pitch {numbers[0]}" }
  " on pitches {numbers[..last].join(", ")} and {numbers[last]}"
}

// This goes under the banner too.
pub view SplitOffer(plan: Plan) {
  if pieces_to_offer(planner.route, planner.selected) is some(count) {
    <div class="offer split-offer" role="status">
      <p>
        "If it were split into {count}, each piece would have a rig that works"
        if plan.is_frictionless { " on paper." } else { "." }
      </p>
      <button on.click={split_pitch(count)}>"Split it into {count}"</button>
    </div>
  }
}
