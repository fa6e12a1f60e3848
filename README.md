# Rope Hauling Effort

A calculator for planning practice hauls of a stretcher up a slope. It carries tension through
imperfect pulleys, and shows how much of a rig's promised advantage survives friction. It's one web
page with no server, written in Stet. Stet's pages are experimental, and this one has only been tried
in Chromium.

## Using it

1. Enter the haul, the team, and the efficiency of each pulley in the bag.
2. Pick an arrangement, and stack another on it if you like. The drawing labels every strand with its
   tension. **Haul** plays the pulleys closing and being reset.
3. The banner names the simplest rig that the team can build and pull, or says what to change. The
   table compares all 21 rigs.

**Zero friction** shows the textbook figures. The browser keeps the plan, and it can be printed or
sent as a link.

    stet run --watch    # serves the page, and shows each change that you save
    stet test           # checks the code and runs the tests, some of them in Chromium
    stet prove          # proves the claims
    stet release        # writes the site to site/dist, to be served at the top of a site

## The rules that it keeps

These are proved for every rig and every plan that can be entered, for the calculations that return.
That they all return, and that the page draws their answers, is tested.

- **With friction at zero, every rig has its exact whole-number advantage,** written as "6:1" and not
  as a decimal. That holds with the switch on, and for a bag whose pulleys are all 100%.
- **A rig that needs more rope or pulleys than the team carries is never recommended,** and nor is one
  that's too heavy for it. If any rig works, one is recommended, and none that works is simpler.
- **Making any pulley less efficient never lowers a rig's effort,** for the team or for each hauler.
  The page never changes the chosen rig by itself, and the recommendation gives no effort, so a
  change of advice can't lower one either. That part is tested.
- **Friction never adds to an advantage,** and the effort is the least whole number of newtons that
  moves the load at that advantage.
- **The resets are just enough** to cover the pulleys' travel. Working out that travel is only tested.

The rest is only tested, against answers worked out by hand and on generated plans: the load on the
line, the exact length of rope, each strand's label, each pulley's loss, the loads on the anchor and
in a snag, the advice when no rig works, the drawings, the playback, saving and links. No figure has
been compared with a measurement of a real rig.

## What was decided

The brief left these open.

- **Pulleys are rigged in the bag's order,** from the haulers toward the stretcher. The recommendation
  uses that order, and doesn't search for a better one. The page offers to put the best first.
- **Simplest** means fewest pulleys, then not stacked, then the smaller rig underneath.
- **Working space** is how far the traveling pulleys can run. A rig is stretched over all of it, and
  a reset stretches the whole rig out again.
- **Rope** is one length. A rig needs the haul, a working space for each crossing, and 3 m for knots.
- **A rig can be studied without the gear for it.** A missing pulley counts as the poorest in the bag,
  or as a 50% carabiner if the bag is empty.
- **Zero friction** takes away the ground's drag too, and marks its advice as "on paper only".
- **Entries are whole numbers.** Forces in newtons are rounded up, and advantages down.
- **Left out** are complex rigs, stacks of three, rope stretch and weight, edges, angles between
  strands, the progress capture, shock loads and the belay. The figures for drag are rough. So this
  is for planning practice, and not for approving a live rescue.

## The code

All of it is in site/src.

| Where | What |
|-|-|
| rules/ | The rigs, tensions, needs and advice, with their claims. Start with tension.stet |
| drawing/ | The geometry of a rig and the timeline of a haul, as plain functions |
| planner.stet, player.stet | The page's state: the plan, and how far it's been played |
| app.stet, views/ | The page, with each view's styles beside it |

It uses Stet's look, data table, sortable list, toasts and icons. It leaves out extra/zoomable, since
the drawing always fits and stands on end on a phone, and widgets/tabs, since the rig is a pair of
choices and not a set of panels.
