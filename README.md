# Orbiter Recorder Timeline

A Mars orbiter gathers data faster than it can send it home. On this page you plan three days for one. Observations fill the recorder's partitions, ground station passes drain them, and you see what gets lost and when the rest reaches Earth. The first plan loses 3,827 Mb. Can you get it all home?

- **Drag** a bar to move it, or its ends to stretch it. A pass can be dragged to another station. If the strip is wider than the window, holding the pointer near its edge scrolls it, and a name slides along its bar to stay in view.
- **Double-click** a gap of ten minutes or more for a new activity in that gap, which is shortened if it has to be. After a double click elsewhere in a lane, or **Add**, it goes in the nearest gap that's long enough, or is shortened if none is. A double click on a bar, an arrival's mark or the head of a deadline's adds nothing.
- **Select an observation** to see its layer in the recorder and its arrival time. **Select a pass** to see what canceling it would cost. The tables below the timeline list both, and cut a name short after three lines.
- **Needed by** gives an observation a deadline, and **Find a pass** looks for the one new pass that would save it.
- **Play**, or drag along the ruler, to watch the data cross to Earth.
- **Recorder** sets the partitions' shares, in steps of 250 Mb, and their priorities, and **Orbit** sets the light time, the blackouts and the low sky.

Escape abandons any drag that would change the plan. During a slide in Orbit, Undo, Redo and any other key that changes the plan abandon it too, and then act. So does another tab's change. Help lists the other keys.

A press acts on what you pressed, and never on what the page then puts under the pointer:

- If the first half of a double click or tap closes a dialog or a menu, or moves what was pressed, the second half does nothing.
- The lanes keep still while a bar is dragged. A pass changes station only when you move the pointer to another lane, or scroll one under it.
- One click or tap after typing saves the field, and then works the control that was pressed, even if the saving moves it. If the saving withdraws an offer or ends the need for a pass, "Book it" or "Find a pass" does nothing more.

Losses that are close together share a label, which gives their total. They're spaced for the narrowest window, so zoom in to part them.

It's written in Stet, whose pages are experimental, and has been tried only in Chromium. It has no server.

    stet run --watch    # serves the page, and needs Node 22.15 or later
    stet prove          # proves the claims
    stet test           # runs the tests, some of which need Chromium
    stet release        # writes the site to site/dist

## Deadlines

An observation's **Needed by**, in Details, is any minute from Day 1 00:00 to Day 3 23:59. It's marked in the lane and stays put when the bar moves. Choosing a day alone means 23:59, and typing a time alone means the day when the observation ends. Old saves and files have none, and a file with one out of range, or on a pass, is invalid.

- A deadline is met just when every megabit that the observation records has landed by then. It reads "33 min to spare", "Just in time" or "5 min late", or "Missed" if any data is lost or left aboard. A canceled observation's isn't judged or counted.
- Deadlines never change what's sent, or in what order.
- A pass's cost counts the deadlines that are met with it and not without it.
- Those that aren't met are listed under the verdict, soonest first. The arrival table has a column for deadlines only while the plan has one.

## Finding a pass

An observation that loses data, leaves some aboard or is late has **Find a pass**. Each station offers the shortest new pass, at the rate given, that gets all of the observation home by its deadline, or else by the plan's end. In a tie, the earliest wins.

- An offer starts and ends on multiples of ten minutes, lies within the plan, has Mars above its horizon throughout, and overlaps no pass in its lane, even a canceled one. "No single pass will do" means that no such pass would.
- Booking an offer gets all of that observation home in time, and never makes any observation lose more or miss a deadline that it met.
- Changing the rate, the selection or the plan, even from another tab, ends the search and withdraws its offers. That includes a drag that's then abandoned, and Undo doesn't bring them back.
- The rate starts at 40 Mb/min, and stays as you set it until the page is reloaded.

The search runs in a worker, so the page keeps responding. In Chromium it took about half a second in the sample. It took under a second with 2,430 activities, which is every lane full except while a station sees Mars, and so leaves the most passes to try.

## Low sky

A dish hears poorly near the horizon. **Low sky**, in Orbit, is from 0 to 120 whole minutes. At each station, Mars is low for that long after it rises, and for as long before it sets. Like a pass's times, these are times on Earth.

- While Mars is low, a pass at that station receives at half its rate, rounded up to a whole megabit a minute. Its Mb/min field keeps the rate that was typed.
- Arrivals, losses, costs, offers, the radio's chart and a pass's "possible" figure all go by the halved rate. So does the choice between passes that overlap: a slower pass under open sky takes the radio from a faster one if it beats that one's half.
- The low minutes are shaded in the station lanes, and the legend has "Mars is low: half rate" while the slider is above 0.
- At 0, Mars is never low. It's 0 in the starting plans, old saves and old files, and a file with it out of range is invalid.

## Keeping your work

The plan is saved in your browser, and can be downloaded and opened again. The last 1,000 changes can be undone, until the page is reloaded or another tab changes the plan. A tab that has missed another's change refuses the next edit, says so and shows the newer plan.

- While an activity's text field shows its saved value, Ctrl+Z and Ctrl+Shift+Z in it are Undo and Redo. While it shows anything else, they act on the typing alone.
- **Start from** and **Open a plan** ask before they replace your plan, and offer to download it. They don't ask if it equals a starting plan or the incoming one. If another tab changes the plan before you answer, nothing is replaced or downloaded, and the page says so.
- A save that can't be read is offered as a download, exactly as it was saved, until you discard it. If that happens twice, only the later one is kept. A tab that's already open goes on showing the last plan that it could read.
- A blank name in a file or a save is read as "Unnamed".

Saving has three limits:

- A field is saved on Enter or when it's left, so a reload or Escape drops what's half typed.
- A browser that's killed can lose the last minute of saves.
- If two tabs save within a few milliseconds of each other, one of the changes may be lost.

## The model

Time is in whole minutes, on one clock for both planets, and data is in whole megabits (Mb). The orbit is a repeating pattern and the rates are made up, so this isn't a tool for a real mission.

- The recorder starts empty. When a partition is full, it keeps what it has and loses the new data. Data can be sent from the minute after it's recorded.
- A pass's times are those on Earth, so the orbiter sends one light time earlier. A station listens only while it has a pass and Mars is above its horizon, which is eleven hours a day.
- The orbiter has one radio. Where passes overlap it sends to the one that's fastest in that minute, or in a tie to the one that was added first.
- An observation's arrival time is when the last of its data that wasn't lost lands. If some is still aboard when the plan ends, it shows "After day 3", and if all was lost, "Never".
- A pass's cost is the difference between the plan with it and the same plan without it. A canceled activity keeps its place in its lane, so that it can be restored.
- A pass's longest delay is among the observations that arrive with it and without it. If any observation ends with more aboard without the pass, it reads "Past day 3", or adds ", some past day 3". Data that's lost isn't delayed.

## The rules, and how they're checked

The rules below are **proved** for every plan. The proofs cover the calculations, and not the page around them. So turning a click, a drag or typed text into a change, and turning the answers into words and pictures, are only tested, unless a rule says otherwise. The times when Mars rises at each station are only tested too. The files named are in site/src/rules.

The brief's rules (promises.stet, totals.stet and ledger.stet):

- **Every megabit is accounted for.** At any minute, what an observation has recorded equals what's delivered, in flight, still stored and lost, and none of those is negative. The same goes for the totals over all partitions, and each total is the sum of the observations' figures. Nothing is in flight when the plan ends.
- **Nothing is sent unheard.** Data is sent only when the orbiter has a clear view, and a pass that isn't canceled will be under way at a station that sees Mars when it arrives. It's delivered exactly one light time later. A station sees Mars for eleven hours after it rises.
- **The oldest data goes first.** Within a partition, no newer data leaves while older data is aboard, or lands while older data is in flight.

The recorder and the radio (history.stet, flows.stet and promises.stet):

- A partition never holds more than its share, and loses data only when it's full.
- A partition sends only when all those of higher priority have sent everything that they had.
- The radio sends at the rate of the fastest pass that it can reach, after any halving for a low sky, unless the recorder runs out. In a tie, the pass that was added first gets the data.
- An arrival time is the first minute by which all of the data that was kept has been delivered. An observation has none only if some is still aboard, or none was kept.

The figures that a planner reads (verdict.stet, events.stet, credits.stet, costs.stet and harm.stet):

- The verdict is that it all gets home just when something is recorded and all of it is delivered. Every observation that isn't canceled then has an arrival time.
- The overflows cover just the minutes in which an observation loses data, come earliest first, and add up to what's lost.
- A pass receives just what the radio sends to it, and never more than its rate allows. What the passes receive adds up to what's delivered.
- A pass's cost is the difference between the plan with it and the plan with only that pass canceled. It lists just the observations that would end differently, with the greatest extra loss first, and their changes add up to it. The page doesn't show it when one would leave less aboard, so the "left aboard" lines in Details can add up to more than the cost.
- Canceling a pass never helps. Its cost is never negative, no observation loses less or has more delivered at any minute, and each one that's listed loses more, leaves more aboard or arrives later.
- A pass's longest delay never reads "–" when canceling it would leave more of some observation aboard, or make one arrive later (../words.stet).

Deadlines (deadlines.stet and costs.stet):

- **A deadline is met just when every megabit of its observation has landed by then.** The minutes to spare or late are exact, and it's "missed" just when some data is lost or left aboard. Every deadline is counted, unless its observation is canceled.
- **Deadlines never change what's sent.** In plans that differ only in their deadlines, each partition keeps, loses and sends the same in every minute.
- A pass's cost counts just the deadlines that are met with it and not without it.

Finding a pass (rescue.stet and booking.stet):

- An observation needs a pass just when it loses data, leaves some aboard or is late.
- **An offer works.** Its times are allowed: they're on multiples of ten minutes, with Mars up and the lane free throughout. With that pass added, all of the observation gets home in time, and the plan has the verdict that the offer gave.
- **Adding a pass does no harm.** No observation loses more, or misses a deadline that it met.
- **An offer is the best.** No shorter pass that's allowed at that station and rate would do, nor an earlier one that's as short. A station has no offer only if no allowed pass would do.
- That "Book it" adds the pass that was offered, and that offers are withdrawn when something changes, are only tested.

A low sky (sky.stet, credits.stet, flows.stet and harm.stet):

- Mars is low at a station just when it's up, and near to rising or setting. Low sky says how near, in minutes.
- **In a minute when Mars is low at its station, a pass never receives more than half its rate, rounded up.** Of the minutes when the radio is pointed at it, its "possible" figure counts each low one at exactly that half, and the others at its whole rate.
- **With Low sky at 0, no rate is halved.** The radio's speed and its choice of pass go by the rates that were typed. That every other answer is the same as before Low sky was added is only tested.
- Raising Low sky never helps. No observation loses less, or has more delivered at any minute.

Changes to a plan (plan.stet, recorder.stet and placing.stet):

- No two activities in a lane overlap, and a valid activity is refused only if it would overlap another. Each instrument has one partition, and the shares add up to the recorder.
- Adding, changing, canceling or deleting an activity leaves the rest of the plan as it was, and in the same order.
- Moving a divider changes only the two shares beside it, by the amount asked for or until one is empty. Changing a priority moves only that partition.
- A place is found for a new activity whenever its lane has ten free minutes in a row. If there's room for all of it, it keeps its length and takes the nearest such place. Which gap a shortened one fills is only tested.
- A double click in a gap of ten minutes or more puts the new activity inside that gap. It has its usual length, as near to the click as fits, or fills the gap if that's shorter.
- A bar that's moved or stretched lands in the nearest place where it fits in its lane, and only its times change. Dragging a pass to another station is only tested.

Files and saves (plan.stet and ../app.stet):

- When a file or a save is read, a name that's empty or all spaces becomes "Unnamed". Nothing else changes, and no plan is refused for such a name.
- The step that replaces your plan runs only if the page has found that no work would be lost, or has asked you and been told to replace it. The rest is only tested: that **Start from** and **Open a plan** use that step, which plans count as work, what each button answers, the download, and the refusal after another tab's change.

It's also proved that the timeline's loss labels add up to the overflows that they're given, and that working out the totals, arrivals, verdict, overflows, and what each pass receives and costs never crashes, if memory lasts and Stet's library is right. Nothing proves that the search for a pass or the rest of the page never crashes, or how long anything takes.

This is **checked at run time**: a saved or opened plan is refused as it's read if it has an overlap, a repeated id, a wrong set of partitions, a deadline on a pass or a number that's out of range.

These are **only tested**:

- Apart from the rules above, all that the page draws and does, including its words, colors, figures, charts, gestures, fields and files. That labels don't overlap and tables fit is measured in windows from 320 to 1,280 pixels wide. How well "Mars has set" and "Mars is low" stand out was only judged by eye.
- Undo, redo and saving, which are compared with a plain model while two tabs take turns. Ten kinds of edit are also tried in a tab that has missed a save, and drags are interrupted by Escape, a canceled touch, a key, a change of panel or another tab to see that what's left on show is what's saved.
- That a press acts on what was pressed. Every dialog's button and menu's item is double-clicked, passes are dragged level while the page changes round them, and a press after typing is compared with the same press after Enter. The undo keys are tried in each of an activity's text fields.
- The offer of a save that can't be read, including with two tabs, a missed save and full storage.

As a check on the claims themselves, the forecast is also compared, on generated plans, with a plain model that keeps real queues, and the search with one that tries every pass.

The sample's forecast keeps up with a drag. With 200 activities a change took about a tenth of a second, and with every lane full (3,024) about one second. While the table of pass costs is showing, those are about half a second and three seconds.

## The code

Under site/src, rules/ has no page in it, workspace.stet holds the plan and derives the forecast, search.stet holds the offers, and presses.stet keeps each press to its target. The views are in timeline/, replay/, panels/ and tables/, with their styles and tests beside them.

The page uses Stet's look, data_table, sortable and its dragging helper, the divider from panes, the buttons from zoomable, undo, uploads, icons, dialog, toasts, tabs, menus, tooltips and shortcuts. It leaves out four parts that might seem to fit:

- `dialog.confirm` has two answers, and "Replace this plan?" has three, so that's an `AlertDialog`.
- `Zoomable` scales a picture both ways, and pans when it's dragged. Here only time should stretch, and a drag moves a bar.
- The dragging helper's `scroll_near_edges` goes by a box's own edges, and the strip's left edge is hidden under the lanes' headings.
- `Panes` keeps its sizes in pixels, but the recorder's shares have to be exact megabits.
