# Rope Hauling Effort

This is a calculator for planning practice hauls of a stretcher up a slope. It carries tension through
imperfect pulleys, shows how much of a rig's promised advantage survives friction, and recommends a rig
that the team can build and pull. It's one web page with no server, written in Stet. Stet's pages are
experimental, and this one has only been tried in Chromium.

**No rigger has checked the figures,** and none has been compared with a real haul. The ground's drag
and the loss at an edge are rough. The page leaves out complex rigs, stacks of three, rope stretch and
weight, the angles between strands, the progress capture, shock loads and the belay. Use it to plan
practice, and never to approve a live rescue.

## Plan a haul

Run this in the project's folder, and open the address that it prints.

    stet run

1. The page opens on an example, and **Start over** brings it back. Three haulers, who can each pull
   200 N, take 180 kg up 20 m of grass at 40°. They have 8 m of working space, 100 m of rope, and
   pulleys of 90, 85, 80, 70 and 50%.
2. The chosen rig is a 2:1 stacked on a 3:1. It promises 6:1 but gives **4.80:1**, so the effort is
   **349 N**, or 117 N each. It takes 3 pulleys, 63 m of rope and 7 *resets*, which are the stops to
   slide the pulleys apart when they meet. The drawing labels every strand with its tension, and
   **Haul** plays the climb.
3. The banner recommends a simpler rig, the 2:1 on 2:1. Press **Show this rig**. It takes **478 N** of
   the team's 600 N, with 2 pulleys and 4 resets. The table below it compares all 21 rigs.
4. Suppose that the route goes on over an edge. Press **Add a pitch**, and set **Edge** to "Padded
   edge". On this second pitch the same rig takes **682 N**, which is too heavy.
5. A summary has appeared, and names the 3:1 on 2:1 for the whole route. Press **Choose this rig**. It
   takes **350 N** on the first pitch and **500 N** on the second, with 8 resets in all. The team has to
   carry 3 pulleys and 63 m of rope.

Now enter your own haul, team and pulleys, and pick any arrangement or stack. The browser keeps the
plan, and you can print it or send it as a link.

## The rules

Each rule is given once. Those marked *Proved* hold for every rig and every plan that can be entered,
and the rest are only tested. [How far it's checked](#how-far-its-checked) says where the proofs stop.

A rig *works* on a pitch if the team has the pulleys for it, has the rope to rig it over at least 1 m,
and can pull it. The *simplest* rig has the fewest pulleys, then isn't stacked, and then has the smaller
rig underneath. The *usual rig* is the one that the team has drilled, if it names one.

### What must always hold

- With zero friction, or with only 100% pulleys, every rig has its exact whole-number advantage, written
  as "6:1". *Proved.*
- A less efficient pulley or a rougher edge never lowers a rig's effort, for the team or for each
  hauler, or the number of haulers that the banner or the summary asks for. *Proved.* Nor does it lower
  any other effort or count of haulers that's shown, which is only tested. It may move the advice to a
  stronger rig, so a recommendation gives no effort. It may also lower the tension in a strand further
  from the haulers, and the load in a snag.
- A rig that's too heavy, or that needs more rope or pulleys than the team carries, is never recommended
  for a pitch or named for a route. *Proved.*
- The usual rig is recommended wherever it works. Otherwise, or if there's none, the simplest rig that
  works is. The rig for the whole route is picked in the same way, from those that work on every pitch.
  *Proved.*
- The usual rig changes no rig's tensions, effort, pulleys, rope or resets. *Proved.*
- Leaving the spare pulleys behind changes neither the chosen rig's effort nor its verdict on any pitch.
  *Proved.*
- Splitting or moving pitches never changes the route's length. *Proved.*
- A button that reorders the pulleys never spoils a rig that the team is counting on without having said
  so. [Another order](#another-order) says which rigs those are, and how much of this is proved.
- Scrolling never changes the plan.

### Forces

- Pulleys are rigged in the bag's order, from the haulers toward the stretcher. The advice and the
  tables keep that order, and pulleys move only when the instructor asks.
- A rig can be studied without the gear for it. A missing pulley counts as the poorest in the bag, or as
  a 50% carabiner if the bag is empty.
- Each strand has exactly the tension that its pulley passes on from the strand before, so friction
  never adds to an advantage. A strand's tension is rounded up to a newton once, and not at all if it's
  whole. The effort is the fewest whole newtons that move the load. *Proved.*
- Other forces are rounded up in the same way, and advantages are rounded down.
- An edge passes on 90% with a roller, 70% if it's padded and 50% on bare rock. The tension above it is
  the fewest whole newtons that still move the load, and the forces and the advice go by that. No edge
  changes a real advantage, the rope or the pulleys. *Proved.*
- The drawing has the tensions above the edge, and both sides are given under the choice of edge.
- The load in a snag is what the team's full pull delivers, and never less than the line holds anyway.
  *Proved.*
- **Zero friction** takes away the ground's drag and the edge's loss too. All advice, and each rig that
  works, is then marked "on paper", as in the table's "Usual, on paper".

### Rope and resets

- The rope is one length. A rig needs the haul, its own length for each time that the rope crosses it,
  and 3 m for knots. A redirect takes one more crossing, and a pulley. *Proved.*
- The working space is how far the traveling pulleys can run. A rig is stretched over as many whole
  meters of it as the rope allows. If not even 1 m fits, the rig has the figures for 1 m, and its
  shortage is the least rope to add. *Proved.*
- A rig that fits over only part of the space is marked in the figures, the tables and the banner, as in
  "rigged over 15 m". The working space that was entered never changes.
- A reset stretches the whole rig out again, and the resets are just enough to take in all the rope
  that's pulled. The playback never counts more, and has counted them all at the top. *Proved.*
- More working space or more rope never stops a rig from working, and never adds a reset. *Proved.*

### Advice

- When no rig works, the banner names the easiest that the team has the gear for. *Proved.*
- The usual rig can be "None", as in the example, or any of the 21. Setting it doesn't change the chosen
  rig, and nor does changing a pulley's efficiency.
- The banner, the table's mark and the pitch's row give the same advice. If that's the usual rig, the
  banner says "It's your usual rig", even if it's also the simplest. If the usual rig is too heavy or
  short of gear, the banner says which, or both.

### Another order

- **Use the best order** keeps the same pulleys, and lowers the chosen rig's effort on the selected
  pitch. *Proved.* It can make another pitch or another rig harder, and on a stack it may not put the
  best pulley first.
- A line under the banner offers **Reorder and show it** if a rig would then work where none does, or a
  simpler one would. If no rig works in any order, it gives the fewest haulers that would do, if that's
  fewer than the banner asks for. It doesn't look for an order that suits the usual rig.
- That line offers nothing where the usual rig works. The team has the gear for the rig that it names,
  and can pull it in that order, or could with the haulers that it gives. Of the rigs and orders that
  the page tries, that's the simplest that works, or else the simplest that needs the fewest haulers.
  *Proved.*
- An order *spoils* a rig on a pitch if the rig works there now, and would be too heavy. Each button
  warns of just what it would spoil among the chosen rig, the usual rig and the rig for the whole route,
  as they stand before the press. With one pitch, only the first two count. The list behind the warning
  is *proved*. Its words, and that it's for the order that the button makes, are only tested.
- A warning gives no effort. It names each rig once, with its pitches if the route has several, as in
  "That would make the 2:1 on 3:1 too heavy on pitch 2."

### Routes

- A plan is a route of 1 to 8 pitches, numbered from the bottom. Each has its own slope, ground, haul
  length, working space, redirect and edge. All else is shared, including the chosen and usual rigs.
- The inputs, the banner, the figures, the drawings, the playback and the table of rigs are for the
  selected pitch. Selecting another changes no entry, and rewinds the playback.
- **Add a pitch** puts a copy just above the selected pitch, and selects it. A pitch that's moved stays
  selected, and the playback isn't rewound. Removing a pitch selects the one below, or else the new
  first. The only pitch can't be removed.
- Adding, moving, removing or splitting a pitch changes no other pitch, and no shared entry. *Proved.*
- A split makes two or more pieces of at least 1 m, within the 8 pitches. They're whole meters, differ
  by at most 1 m, and go longest first from the bottom. Only the top one keeps the edge. *Proved.*
- A split is offered just when no rig works on the pitch but every piece would have one, and it has the
  fewest pieces that do. *Proved.*
- The page never splits a pitch unasked. After a split, the lowest piece is selected.
- With two or more pitches, a summary has the route's profile and a row for each pitch. The profile is
  to scale, so a pitch that's drawn very short has no number on it.
- The summary adds up the length and the chosen rig's resets. Rigging again at the top of a pitch isn't
  a reset.
- The rope and pulleys to carry are the most that the chosen rig needs on any pitch. The hardest pitch
  is where it takes the greatest effort, and the lowest in a tie. A pulley is "spare" just if that rig
  uses it on no pitch. *Proved.*
- If no rig works on every pitch, the summary gives the fewest haulers with which one would, even if
  that's over 12, and the simplest such rig. If no rig has the gear for every pitch, it says that
  instead. *Proved.* Another order might need fewer haulers.
- A row's effort, resets and verdict are the chosen rig's. That rig is named over each of those columns,
  or in each row on a narrow screen and on paper.

### Typing and touch

- Entries are whole numbers, in 0 to 9, Devanagari digits or a mix, and are shown in 0 to 9. One that's
  out of range is refused.
- A typed number counts when it's finished, by Enter or by leaving its field. If a press on another
  control finishes it, the number counts first, and then the press. A button whose offer the number
  takes away still does what it said, with two exceptions:
  - A split that the number rules out isn't made.
  - A reordering moves no pulley if the number calls for a new warning. A notice says so and gives the
    warning, and the next press does move them.
- By touch, any slider changes only when it's dragged sideways. A tap on it changes nothing, and a
  scroll that starts on it, even on its knob, just scrolls the page.
- A finger on a pulley's handle drags that pulley at once, and isn't a scroll.
- A double tap on a split button does what one tap does. That's a second tap within half a second and
  40 pixels.

### Keeping and showing a plan

- The browser, links and **Earlier plans** keep the whole route and the usual rig. Older links and saved
  plans open with no usual rig, and those from before routes open as one pitch with no edge.
- A link that's damaged or out of range is refused. A saved plan that can't be read gives way to the
  example, with no notice.
- A link, Start over, a removal and a split can each be undone. The plan that one of those or **Undo**
  replaces stays under Earlier plans until someone forgets it or brings it back. The example is never
  kept there.
- The selected pitch belongs to the tab, and isn't saved. A reload, a link and an earlier plan open on
  pitch 1, and Undo goes back to the pitch that was selected. If another tab changes the route, the same
  number stays selected, or else the top pitch.
- The playback hides the strands' labels only in a reset. A label whose strand has become too short for
  it stays in line with that strand, by the anchor.
- A printed sheet has the summary, the selected pitch and the usual rig. Its rig is always stretched
  out, with every label.
- On a narrow screen, a table's row takes several lines, so its verdict shows without scrolling sideways.

## How far it's checked

### What is proved

Besides the rules that are marked, the forces, the needs, the resets and the advice are proved to give
an answer, with no overflow, crash or endless loop. The proofs have these limits.

- They end at the numbers. What the page shows and says is only tested, as is which plan or pitch it
  works from, and that the line under the banner appears whenever it could help.
- They take the load on the line below the edge as given. Working it out from the slope and the ground
  is only tested. Its sines have six places, so about one load in 1,300 is a newton more or less than it
  should be.
- The page tries only some orders of the pulleys. That no other is better is only tested.
- Advantages, pulleys, rope, edges and simplicity are proved against rules/by_hand.stet, which counts
  them apart from the code. Whether that describes real rigs is for a rigger to judge.
- The indexes and sums in the views, the page's state and drawing/ aren't all proved safe. Those that
  aren't are checked as they run.

### What is only tested

- The banner, the table of rigs, the figures and the strands' labels are read back from the page, and
  compared with a plain model that works in exact fractions. That's done for every rig, for generated
  plans, for gear that's just enough or just short, and after each of a generated run of changes.
- The summary and the offer to split are compared with the model on generated routes and changes.
- The best order is compared with every order of bags of up to six pulleys, and of one bag of nine. The
  fewest haulers are compared with every rig in every order of bags of up to five.
- Both reordering buttons are pressed on generated routes where a rig barely works, and have to spoil
  just what they warned of.
- Generated runs of edits, links, Start over, Undo and reloads, in two tabs, check that no plan is lost.
- Each kind of control is clicked and tapped straight after typing. Every slider is dragged, tapped and
  scrolled from. Touch has only been tried in Chromium's emulation, and not on a real phone.
- Every rig's labels are checked to be in sight and clear of each other, on a wide screen and on a
  phone. Both tables' verdicts are checked to be in sight at 13 widths, from 320 to 1,220 pixels.
- All else, including the example above, is tested by answers worked out by hand or on generated plans.

## Working on it

    stet run --watch    # serves the page, and shows each change that you save
    stet test           # checks the code and runs the tests, some of them in Chromium
    stet prove          # proves the claims
    stet release        # writes the site to site/dist, to be served at the top of a site

All of the code is in site/src. A `Route` is all that's entered and saved, which the page calls a plan.
A `Plan` is one pitch of it with the shared entries, and is what the oldest links and saves hold.

| Where | What |
|-|-|
| rules/ | The rigs, tensions, needs and advice, with their claims. Start with tension.stet |
| rules/by_hand.stet | What each rig gives and takes, for the claims alone. Don't merge it with the code |
| drawing/ | The geometry of a rig and of the profile, and the timeline of a haul |
| planner.stet, player.stet | The page's state: the route, the selected pitch, the earlier routes and the playback |
| app.stet, views/ | The page. views/press.stet says what a press does. Draw any slider with views/slider.stet |
| tests/ | The page's tests, with a file for each subject |
| tests/helpers/ | What those share, including the plain model. A new rig needs a row in model.tests |

The page uses Stet's look, data table, sortable list, tabs, toasts and icons. It leaves out
extra/zoomable, since the drawing always fits and stands on end on a phone, and extra/undo, since
Earlier plans has to outlast a reload. The rig is a pair of choices and not a set of panels, so it has
no tabs. Pitches move by buttons and not by extra/sortable, since their rows are a table's, and a press
on one selects it. The usual rig is a plain select and not a combobox, since its 22 choices are fixed.
The tables have their own narrow layout, since the data table's cards take a line for every column.
