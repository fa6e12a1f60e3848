// What the figures assume, for an instructor who has to decide how far to trust them.
import ../rules/needs { rope_for_knots }

pub view Method() {
  <section class="panel">
    <h2>"How it's worked out"</h2>
    <dl>
      <div>
        <dt>"Tension"</dt>
        <dd>
          "The line holds the load's weight along the slope, plus the ground's drag. Each pulley passes on its percentage of the tension that reaches it. Forces are rounded up, and advantages down."
        </dd>
      </div>
      <div>
        <dt>"Edges"</dt>
        <dd>
          "The line crosses the edge between the stretcher and the rig. The rig has to haul the line's tension divided by the rough percentage that the edge passes on."
        </dd>
      </div>
      <div>
        <dt>"Resets"</dt>
        <dd>
          "When any pulleys meet, the whole rig is stretched out again. On a stack, the top rig closes first: three times as fast on a 3:1."
        </dd>
      </div>
      <div>
        <dt>"Rope"</dt>
        <dd>
          "That's the haul, the rig's length for each time the rope runs along it, and {rope_for_knots} m for knots. A rig fills as much of the working space as the rope allows. A rig that's tied to the anchor uses the rope's other end."
        </dd>
      </div>
      <div>
        <dt>"Missing pulleys"</dt>
        <dd>
          "A rig that needs more than the bag holds is drawn with a “?” for each. Those count as your poorest pulley, or as carabiners if you have none."
        </dd>
      </div>
    </dl>
    <p class="hint">
      <b>"This is for planning practice hauls. "</b>
      "It leaves out rope stretch and weight, the angles between strands, the drag of a progress capture, shock loads and the belay. Real hauls are harder, so check every rig on the ground."
    </p>
  </section>
}
