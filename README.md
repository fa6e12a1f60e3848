# Rope Hauling Effort

A calculator for planning practice hauls of a stretcher up a slope. It carries tension through
imperfect pulleys, and shows how much of a rig's promised advantage survives friction. It's one web
page with no server, written in Stet. Stet's pages are experimental, and this one has only been tried
in Chromium.

**No rigger has checked the figures.** The count of rope, the ground's drag and the loss at an edge have
never been compared with a real haul.

## Using it

1. Enter the haul, the team, and the efficiency of each pulley in the bag.
2. Pick an arrangement, and stack another on it if you like. The drawing labels every strand with its
   tension. **Haul** plays the pulleys closing and being reset.
3. The banner names the team's usual rig if it works, or else the simplest rig that the team can build
   and pull, or says what to change. The table compares all 21 rigs. If another order of the pulleys
   would help, the page offers it.
4. If the ground changes on the way up, or the haul outruns the rope, **Add a pitch** or split one. A
   summary then adds up the route, and names one rig for all of it.

**Zero friction** shows the textbook figures. The browser keeps the plan, and it can be printed or
sent as a link. A plan that's replaced by a link, **Start over** or **Undo** stays under **Earlier
plans** until someone forgets it there.

    stet run --watch    # serves the page, and shows each change that you save
    stet test           # checks the code and runs the tests, some of them in Chromium
    stet prove          # proves the claims
    stet release        # writes the site to site/dist, to be served at the top of a site

## Routes and edges

- **A plan is a route of 1 to 8 pitches,** numbered from the bottom. Each has its own slope, ground,
  haul length, working space, redirect and edge. The rest is shared, the chosen rig too. The inputs,
  the banner, the figures, the drawings, the playback and the table of rigs are for the selected pitch.
  Selecting another changes no entry, and rewinds the playback.
- **Add a pitch** puts a copy just above the selected pitch, and selects it. A pitch that's moved stays
  selected. Removing one selects the pitch below, or else the new first. The only pitch can't go.
- **An edge** passes on 90% with a roller, 70% if it's padded and 50% on bare rock, all of them rough.
  Above it, the line holds the whole newtons below it divided by that share, rounded up. All the forces
  and the advice go by that. It takes no pulley or rope, and leaves the real advantage alone. Zero
  friction removes its loss.
- **With two or more pitches, a summary** has the route's profile and a row for each pitch. For the
  chosen rig it gives the total length and resets, the most rope and pulleys that any pitch needs, and
  the hardest pitch, which is the lowest in a tie. It names the usual rig if that works on every pitch,
  in the bag's order, or else the simplest that does. If there's none, it gives the fewest haulers with
  which one would, even if that's over 12, and the simplest such rig, or says that no rig has the gear
  for every pitch.
- **A pitch can be split** into pieces of at least 1 m, within the 8 pitches. They're whole meters,
  differ by at most 1, and go longest first from the bottom. Only the top one keeps the edge, and the
  lowest is selected. If no rig will do, the page offers the fewest pieces that would each have one.
  It never splits unasked.
- **The browser, links and Earlier plans keep the whole route.** A link opens on pitch 1. A removal or
  a split can be undone, as Start over can. Older links and saved plans open as one pitch with no edge.
  A printed sheet has the summary and the selected pitch.
- **A row's effort, resets and verdict are the chosen rig's,** which is named over each of those columns,
  or in each row on a narrow screen and on paper. The recommended rig gets no effort.
- **A pulley is marked "spare"** only if the chosen rig uses it on no pitch, whichever is selected.
- **On a phone,** both tables' verdicts show without scrolling sideways.

These must always hold:

- The rig that's named for the route is never too heavy, or short of rope or pulleys, on any pitch.
- A rougher edge or a less efficient pulley never lowers the effort shown.
- Splitting or moving pitches never changes the route's length.
- Leaving the spare pulleys behind never changes the chosen rig's effort or verdict on any pitch.

## The usual rig

- **Usual rig** is one of the team's entries: "None", or any of the 21 rigs. All pitches share it, and
  setting it doesn't change the chosen rig.
- **Wherever the team can build and pull it,** in the bag's order, it's recommended, even if a simpler
  rig would do. The banner, the table's mark and the pitch's row all follow. The banner says "It's your
  usual rig", and the line under it offers no other order.
- **Where it's too heavy, or short of rope or pulleys,** the advice is what it would be with no usual
  rig, and the banner adds why.
- **The summary names it for the whole route** if it works on every pitch. Otherwise the summary's
  advice is what it would be with no usual rig.
- **With zero friction** the advice is still "on paper", and the table's mark is "Usual, on paper".
- **The browser, links and Earlier plans keep it,** and a printed sheet gives it. The example, Start
  over, and older links and saved plans have "None".

These must always hold:

- With no usual rig, the advice is the simplest rig that works.
- The usual rig changes no rig's tensions, effort, pulleys, rope or resets.

## Reordering the pulleys

- **Use the best order** and **Reorder and show it** each have a warning beside them, if their order
  would spoil the chosen rig, the usual rig or the one that's named "for the whole route", as those
  stand before the press. A rig is spoiled on a pitch if it works there now, and would be too heavy.
  With one pitch, only the chosen and usual rigs are warned of.
- **The warning names each such rig once,** with its pitches if the route has several, as in "That would
  make the 2:1 on 3:1 too heavy on pitch 2." It gives no effort.
- **A press that also finishes a typed number** moves no pulley if that number calls for a new warning.
  A notice says so, and gives the warning. The next press does move them.

This must always hold:

- Neither button makes one of those three rigs too heavy on a pitch without having said so.

## Touch

- **By touch, a slider changes only when it's dragged sideways.** A tap on it changes nothing. A scroll
  that starts anywhere on it, even the knob, just scrolls the page. That goes for the playback's too.
- **A finger on a pulley's handle** drags that pulley at once, and isn't a scroll.
- **A double tap on a split button does what one tap does.** That's a second tap within half a second
  and 40 pixels.

This must always hold:

- Scrolling never changes the plan.

## The rules that it keeps

### Proved

These hold for every rig and every plan that can be entered. The forces, the needs, the resets and
the advice are also proved to give an answer, with no overflow, crash or endless loop.

A rig *works* on a pitch if the team has the pulleys and the rope for it, and can pull it. The pulleys
are in the bag's order, unless a rule speaks of another. The rope only has to be enough to rig it over
1 m, counting every crossing, the redirect and 3 m for knots.

**Forces**

- **With friction at zero, every rig has its exact whole-number advantage,** written as "6:1" and not
  as a decimal. That holds with the switch on, and for a bag that has only 100% pulleys.
- **A less efficient pulley or a rougher edge never lowers a rig's effort** on any pitch, for the team
  or for each hauler. Nor does it lower the number of haulers that the banner or the summary asks for.
  A worse pulley can lower the tension in a strand further from the haulers, and the load in a snag.
- **Each strand has exactly the tension that its pulley passes on** from the strand before it. Its share
  of the line's whole newtons is rounded up once, and not at all if it's whole. Friction never adds to
  an advantage. The effort is the fewest whole newtons that move the load at that advantage.
- **The tension above an edge** is the fewest whole newtons that still move the load after the edge's
  loss. The forces and the advice go by it. No edge changes a real advantage, the rope or the pulleys.
- **The load in a snag** is what the team's full pull delivers, and never less than the line holds
  anyway.

**Rope and resets**

- **A rig is stretched over as many whole meters of the working space as the rope allows.** If not even
  1 m fits, the shortage is the least rope to add.
- **More working space or more rope never stops a rig from working, and never adds to its resets.**
- **The resets are just enough** to take in all the rope that has to be pulled. The playback never
  counts more, and has counted them all at the top.

**Advice on a pitch**

- **A rig that needs more rope or pulleys than the team carries is never recommended,** and nor is one
  that's too heavy for it. That goes for the usual rig too.
- **The usual rig is recommended wherever it works.** Otherwise the simplest rig that works is
  recommended, if there is one.
- **The usual rig changes no rig's tensions, effort, pulleys, rope or resets.**
- **When no rig works,** the banner names the easiest that the team has the gear for.
- **Use the best order keeps the same pulleys, and lowers the chosen rig's effort on the selected
  pitch.** It can make another pitch harder, or another rig, even the usual one.
- **A rig that's offered in another order does what's said of it** on the selected pitch. The team has
  the gear for it, and can pull it in that order, or could with the haulers that are named. Of the rigs
  and orders that the page tries, it's the simplest that works, or else the simplest of those that need
  the fewest haulers.
- **The list behind a reordering's warning has just the rigs and pitches that its order would spoil,**
  of the chosen rig, the usual one and the route's. Wherever else those work now, they still would.

**Routes**

- **The rig that's named "for the whole route" works on every pitch.** It's the usual rig if that does,
  or else the simplest that does.
- **If no rig works on every pitch,** the summary gives the fewest haulers with which one would, and the
  simplest such rig. That rig has the gear for every pitch. Another order might need fewer haulers.
- **The rope and pulleys to carry** are the most that the chosen rig needs on any pitch. The hardest
  pitch is the one where it takes the greatest effort, and the lowest in a tie.
- **The spare pulleys are just those that the chosen rig uses on no pitch.** Leaving them behind changes
  neither its effort nor its verdict on any pitch.
- **Splitting or moving pitches never changes the route's length.** Adding, moving, removing or
  splitting a pitch changes no other pitch, and no shared entry.
- **A split makes two or more pieces of at least 1 m,** within the 8 pitches. They differ by at most
  1 m and go longest first, and only the top one keeps the edge.
- **A split is offered** when no rig works on the pitch but a split would give every piece one, and at
  no other time. It has the fewest pieces that do.

### Where the proofs stop

- They end at the numbers. What the page shows and says is only tested, as is which plan or pitch it
  works from, and when the line under the banner appears. So are a warning's words, and that it's for
  the order that its button makes.
- They take the load on the line below the edge as given. Working it out from the slope and the ground
  is only tested. Its sines have six places, so about one load in 1,300 is rounded to a newton more or
  less than it should be.
- The page tries only some orders of the pulleys. That no other is better is only tested. So is the rule
  that more friction never lowers the haulers in the line under the banner.
- Adding up a route's length and resets is only tested.
- Advantages, pulleys, rope, edges and simplicity are proved against rules/by_hand.stet, which counts
  them by hand, apart from the code. That it describes real rigs is for a rigger to judge. No figure
  has been compared with a measurement.

### Only tested

The page's tests read back the banner, the table, the figures, the phone's summary and the strand
labels, and compare them with a plain model, which carries tension in exact fractions. They do that
for every rig, for generated plans, for gear that's just enough or just short, and after each of a
generated run of changes. They also check the brief's three rules on what's shown. That includes that
a worse pulley never changes the chosen rig and that the recommendation gives no effort, so a change
of advice can't lower one.

The summary and the offer to split are compared with the model on generated routes, and after each of
a generated run of changes to a route. Which pitch is selected, rewinding, undoing a removal or a
split, and opening older links and saved plans are tested by examples. Both tables' verdicts are checked
to be in sight at 13 widths, from 320 to 1,220 pixels. Each rig is checked to be named at its figures
when it's chosen, in both layouts and on paper.

Both reordering buttons are pressed on generated routes where a rig barely works, and have to spoil just
what they warned of. Pressing them straight after typing is tested by examples.

Touch is only tested in Chromium's emulation, and not on a real phone. Every slider is dragged, and is
tapped and scrolled from at its knob and on its track. Scrolls from the other kinds of control have to
change nothing, and double taps on split buttons have to do what one tap does.

The generated plans and changes include a usual rig. Each of the 21 is also tried as the usual one with
just enough gear, a meter short and a pulley short. Keeping it, printing it, and that setting it leaves
the chosen rig alone are tested by examples.

The best order is compared with every order of bags of up to six pulleys, and of one bag of nine. The
fewest haulers are compared with every rig in every order of bags of up to five.

Generated runs of edits, links, Start over, Undo and reloads, in two tabs, check that no plan is lost.
Each kind of control is clicked and tapped straight after typing, and has to do what it does after
Enter, apart from a reordering that's held back. Every field is given every Devanagari digit. Every
rig's labels are checked to be in sight and clear of each other, in a stroke and at the top, on a wide
screen and on a phone.

Each pulley's loss, the load on the anchor, kilograms, the drawings, the profile, the playback's motion,
printing, saving and links are tested too, by answers worked out by hand or on generated plans.

### Checked as the page runs

A typed number or a link that's out of range is refused, and a saved plan that can't be read gives way
to the example, with no notice. The indexes and sums in the views, the page's state and drawing/
aren't all proved safe. Those that aren't are checked as they run.

## What was decided

The brief and the tickets left these open.

- **Pulleys are rigged in the bag's order,** from the haulers toward the stretcher. The recommendation
  and the table keep that order, and pulleys move only when the instructor asks. The best order
  depends on the rig, and on a stack it may not have the best pulley first.
- **The line under the banner** offers another order if a simpler rig would then work, unless the usual
  rig is recommended. If no rig works in any order, it gives the fewest haulers that would do, if that's
  fewer than the banner asks for, and names the simplest rig that they could pull. It doesn't look for
  an order in which the usual rig would work.
- **A usual rig that's short of gear** is explained in the banner, as in "Your usual rig, the 4:1 on
  4:1, is 1 pulley short here." If it's too heavy as well, the banner says both. One that fits the rope
  only over part of the working space still works, and is recommended.
- **A usual rig that's also the simplest** is called the usual rig.
- **"The effort shown"** is every effort that the page gives, and the haulers that it asks for. A worse
  pulley may still move the advice to a stronger rig.
- **Simplest** means fewest pulleys, then not stacked, then the smaller rig underneath.
- **Working space** is how far the traveling pulleys can run. A rig is stretched over as many whole
  meters of it as the rope allows, and its rope, resets and playback go by that length. A reset
  stretches the whole rig out again. The page never changes the working space that was entered.
- **A rig that fits the rope, but not over all of that space,** is marked as in "rigged over 15 m": in
  the figures, the table and the banner. One that doesn't fit over 1 m is short of rope, and has the
  figures for 1 m.
- **Rope** is one length. A rig needs the haul, its own length for each crossing, and 3 m for knots.
- **A rig can be studied without the gear for it.** A missing pulley counts as the poorest in the bag,
  or as a 50% carabiner if the bag is empty.
- **Zero friction** takes away the ground's drag too, and marks its advice and each rig that works as
  "on paper". That includes the summary and the offer to split.
- **The selected pitch belongs to the tab,** and isn't saved. A reload and an earlier plan open on pitch
  1, and Undo goes back to the pitch that was selected. If another tab changes the route, the same
  number stays selected, or else the top pitch. Moving a pitch doesn't rewind the playback.
- **A removal or a split leaves the route as it was under Earlier plans,** as Start over does. A split
  has at least two pieces. One that a number just typed rules out isn't made.
- **Rigging again at the top of a pitch** isn't counted as a reset.
- **The rig's drawing has the tensions above the edge.** Both sides are given under the choice of edge.
- **The profile is to scale,** so a pitch that's drawn very short has no number on it.
- **On a narrow screen, a table's row takes several lines,** so that its verdict is in sight.
- **The playback hides the labels only in a reset.** One whose strand has become too short for it
  stays in line with that strand, by the anchor. A printed sheet always has the rig stretched out,
  with every label.
- **A typed number counts when it's finished,** by Enter or by leaving its field. A click on another
  control does both: the number counts first, and then the click. If the number takes that button's
  offer away, the button still does what it said when it was pressed, unless it would spoil a rig
  without having warned of it.
- **Entries are whole numbers,** in 0 to 9, Devanagari digits or a mix, and are shown in 0 to 9.
  A force that comes out exactly whole is shown as that number. Any other is rounded up to a newton,
  and advantages are rounded down.
- **Left out** are complex rigs, stacks of three, rope stretch and weight, angles between
  strands, the progress capture, shock loads and the belay. The figures for drag are rough. So this
  is for planning practice, and not for approving a live rescue.

## The code

All of it is in site/src.

| Where | What |
|-|-|
| rules/ | The rigs, tensions, needs and advice, with their claims. Start with tension.stet |
| rules/route.stet, rules/plan.stet | A `Route` is all that's entered and saved. A `Plan` is one pitch of it with the shared entries, and is what older links and saves hold |
| rules/by_hand.stet | What each rig gives and takes, for the claims alone. Don't merge it with the code |
| drawing/ | The geometry of a rig and of the profile, and the timeline of a haul, as plain functions |
| planner.stet, player.stet | The page's state: the route, the selected pitch, the earlier plans, and how far it's been played |
| app.stet, views/ | The page, with each view's styles beside it. Draw any slider with views/slider.stet |
| model.tests, reading.tests, reading_route.tests | The plain model, and its comparison with the page. A new rig needs a row in the model |

It uses Stet's look, data table, sortable list, tabs, toasts and icons. It leaves out extra/zoomable,
since the drawing always fits and stands on end on a phone, and extra/undo, since Earlier plans has to
outlast a reload. The rig is a pair of choices and not a set of panels, so it has no tabs. Pitches move
by buttons and not by extra/sortable, since their rows are a table's, and a press on one selects it.
The usual rig is a plain select and not a combobox, since its 22 choices are fixed and need no search.
The tables have their own narrow layout, since the data table's cards take a line for every column.
