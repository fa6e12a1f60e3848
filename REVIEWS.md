# Reviews

## 2027-01-09, after the usual rig (4933422)

I found one bug, on touch screens, and none in the figures or the advice.

**Tried,** on the built page in headless Chromium, with a mouse and with emulated touch:

- About 6,000 states, reached from random links by random entries and clicks, against a new model in
  exact fractions. That compared the table, the banner, the figures, the summary, the usual rig, the
  offer to split, and the offer of another order (with every order of up to six pulleys). All agreed.
  In 3,100 more links, three differed by a few newtons, from the six-place sines that README.md names.
- The largest route (about 23 ms a change), odd numbers, double clicks, sorting, playback and printing.
- Start over, Undo, Earlier plans, two tabs, Back with and without the browser's cache, a saved plan
  cut short, and full storage.

No real phone or other browser was tried. Each case below starts from the example.

### Bug: scrolling on a phone changes the plan

- **Input.** On a touch screen of 390 by 800, swipe straight up to scroll, with the finger starting on
  the Load slider's track, a tenth of the way along and clear of its knob.
- **Right answer.** The page scrolls, and the load is still 180 kg. Nobody entered another, and the
  inputs have to be scrolled past to reach the bag and the table.
- **What it did.** The page scrolled 250 pixels, and the load became 57 kg. The banner, off the screen,
  changed from the 2:1 on 2:1 to "Recommended: 1:1 Direct pull", which really takes 1,677 N of a team
  that has 600. The 57 kg is saved, with no notice, no Undo and nothing under Earlier plans.
- Such swipes on other sliders made 10 haulers, 429 m of rope, and pulley A 74%. Of 39 swipes that
  started 20 pixels apart down the inputs, 9 changed the plan. A bare slider in Chromium does this too.

### For the owner to decide

These look deliberate, or README.md names the gap, but each could hurt a user.

1. **Use the best order can make another pitch too heavy,** with no warning or Undo. Give the haulers
   145 N, and add a pitch with the redirect. The chosen rig works on both. Press the button on pitch 1:
   it saves 3 N there, but pitch 2 goes from 427 to 440 N, "Too heavy", and the route's rig takes
   another pulley. It can also lose the usual rig: try the Z-rig as that, with haulers of 210 N.
2. **A pulley that the route needs is marked "spare",** on the printed sheet too. With the three
   pitches of the usual rig's ticket and pitch 1 selected, "Pulleys to carry" is 4, but D and E of the
   five are spare. A team that leaves them behind is a pulley short on pitch 3.
3. **On a phone or on paper, a pitch's row seems to give the recommended rig's effort.** On those
   pitches, choose the 3:1 on 3:1. Pitch 1 reads "Recommended: 2:1 on 2:1", and right below that
   "Effort: 267 N", though that rig takes 478 N. Only a hint under the last row says whose it is.
4. **The summary doesn't say that its rig only fits over 1 m.** With two pitches of 20 m, 32 m of rope,
   a sixth pulley and the 4:1 on 4:1 as the usual rig, it says "It works on every pitch". That takes
   79 resets a pitch, which the summary only gives once that rig is chosen.
5. **The usual rig is called too heavy when swapping two pulleys would do.** With a padded edge, haulers
   of 166 N and the 2:1 on 3:1 as the usual rig, the page sends the team to the 4:1 on 2:1, or to the
   3:1 on 2:1 in another order. With A and B swapped, the usual rig works.
6. **The summary asks for more haulers than are needed.** With two pitches, 2 haulers, and pulleys of
   50, 90 and 90%, it says that no one rig does every pitch, and asks for 3. In another order the 3:1
   on 2:1 does both with 2. The summary doesn't mention the order.
7. **Earlier plans can lose a plan that nobody forgot.**
   - Bringing one back, or opening a link to it, takes it off the list, so the next edit overwrites it.
   - Plans that differ only in their edge or usual rig look the same, so the wrong one may be forgotten.
   - If storage is full, Start over says "Yours is under Earlier plans" beside a warning that nothing
     could be saved. But the example was saved, and after a reload the old route is gone.
   - One entry that can't be read hides the whole list, and a saved plan that's cut short opens as the
     example. Neither has a notice. I only got these by editing the storage.
8. **A number that's typed but not finished is printed beside the old figures.** Type 300 for the load
   and print from the browser, not by the page's button: it has 300 kg and 349 N. I saw this in a
   headless print, and a print dialog may finish the entry first.

README.md's own question is still open. The 4:1 on 4:1 as the usual rig is "1 pulley short here" and
isn't recommended, which is what SPEC.md asks.

## 2027-01-09, a second look at the same code (bf4fe33)

I looked where the review above didn't, and found one small bug, on touch screens. I found none in the
figures, the drawings or the advice. No code has changed, so that review's findings still stand.

**Tried,** on the released page in headless Chromium:

- 252 drawings, of every rig with and without the redirect. The labels balance at every pulley and rope
  grab, the friction bar adds up, and the playback counts each reset at the right height.
- The best order against every order, for 148 bags of seven to nine pulleys. None was better.
- About 2,400 random keys and entries in two tabs. The fields always agreed with the saved plan. Also
  moving pulleys by keys and by touch, Ctrl+Z, an input method, and double taps on the buttons.
- Links and saved plans made by three older builds, and an old tab left open beside a new one.
- Links with text added, Copy link over plain HTTP, a script that fails to load, blocked storage, 1,000
  earlier plans, forced colors, PDFs from dark mode and from a phone, and a mock of browser translation.

Touch was emulated, and no real phone or other browser was tried. Each case starts from the example.

### Bug: a double tap on a split button changes the working space

- **Input.** On a touch screen of 390 by 800, under "Split this pitch into", double-tap the 4, a little
  above its middle. Anywhere from 4 to 16 pixels above does it, and at widths of 360 and 412 too.
- **Right answer.** Every piece has the 8 m of working space that was entered, since a split copies it.
  After a single tap, the summary gives 4 resets and 48 m of rope to carry.
- **What it did.** The first tap split the pitch and moved the inputs, and the second landed on the
  Working space slider. Pitch 1 was saved with 18 m, which the team doesn't have. The summary gave
  3 resets and 98 m of rope, and the banner said "0 resets".
- The only notice is "Split pitch 1 into 4." Its Undo does bring back the 8 m. Unlike the bug above,
  this takes no swipe, and the finger was aimed at a button. A double click with a mouse did no harm.

### For the owner to decide

1. **A link that's opened in one tab replaces the plan in every tab,** and only that tab says so. Enter
   300 kg, open a link for 90 kg in a second tab, and close it. The first tab now has 90 kg and
   recommends the C-rig, with no notice. The old plan is under Earlier plans. Nor can two plans be
   compared side by side.
2. **A printed route doesn't say which other pitches use the redirect,** or give their working space.
   Print the three pitches of the usual rig's ticket with pitch 1 selected. Pitch 3's effort depends on
   its redirect, but nothing on the sheet says to rig one there.
3. **Removing a pulley has no Undo,** and leaves nothing under Earlier plans, so its efficiency is lost.
   Ctrl+Z then takes back the last typed number instead. Enter 250 kg, remove pulley A, press Ctrl+Z
   and click elsewhere: A is still gone, and the load is 180 kg.
4. **The address never holds the plan,** even just after a link is opened. A bookmark, or the browser's
   own Share, gives a page that opens on the reader's last plan or the example.
5. **The page may not open without a signal.** An open tab keeps working, but a reload gave the
   browser's error page. That depends on the host's caching, and I served it with `no-cache`.
6. **A browser that's killed can lose the latest changes,** with no notice. A pitch that was added 8
   seconds before was gone. Stet's guide to storage says that this can reach back a minute.
