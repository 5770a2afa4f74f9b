# Orbiter Recorder Timeline

A Mars orbiter gathers data faster than it can send it home. On this page you plan three days for one. Observations fill the partitions of its recorder, passes at three ground stations drain them, and you see what gets lost and when the rest reaches Earth.

## Running it

The page is written in Stet and has no server of its own. Run the first of these commands in this folder, and open the address that it prints.

    stet run --watch    # serves the page, and needs Node 22.15 or later
    stet prove          # proves the claims
    stet test           # runs the tests, some of which need Chromium
    stet release        # writes the site to site/dist

## Getting it all home

The page opens on a sample plan, whose verdict is "3,827 Mb lost". Two more passes will save that data.

1. Click **Valles Marineris** in the table under the timeline. Details shows that it loses 3,200 Mb.
2. Press **Find a pass**. Madrid offers Day 2 01:00 to 02:40.
3. Press Madrid's **Book it**. The verdict is now "627 Mb lost".
4. Click **Utopia ice** in the table, and press **Find a pass**. Madrid offers Day 1 01:10 to 01:30.
5. Book that too. The verdict is "It all gets home".

You can also drag the bars, select a pass to see what canceling it would cost, or press **Play** to watch the data cross to Earth. **Help** lists the keys.

## What's proved, in short

The calculations are proved for every plan. Every megabit is accounted for, nothing is sent unheard, and the oldest data goes first. The verdict, the arrival times, the deadlines and each pass's cost follow from what's sent, and an offered pass works and is the shortest that would.

The page around them is only tested. That means turning a click, a drag or typed text into a change, turning the answers into words and pictures, and Undo and saving.

The full rules follow. Each list headed **Proved** names its files in site/src/rules, and any other rule is only tested unless it says otherwise.

## The recorder and the radio

Time is in whole minutes, on one clock for both planets, and data is in whole megabits (Mb). A pass's times are those on Earth, so the orbiter sends one light time earlier. **Orbit** sets the light time, the blackouts and the low sky. **Recorder** sets the partitions' priorities, and their shares in steps of 250 Mb.

Mars rises at the same times each day, which are only tested:

| Station | Rises | Sets |
|-|-|-|
| Madrid | 01:00 | 12:00 |
| Goldstone | 08:30 | 19:30 |
| Canberra | 15:00 | 02:00 the next day |

An observation's arrival reads "After day 3" if some of it is still aboard when the plan ends, and "Never" if all was lost.

**Proved** (promises, totals, ledger, history, flows, sky, verdict, overflow, reception and credits):

- **Every megabit is accounted for.** At any minute, what an observation has recorded equals what's delivered, in flight, still stored and lost, and none of those is negative. So it is for the totals, each of which is the sum of the observations' figures. Nothing is in flight when the plan ends.
- **Nothing is sent unheard.** Data is sent only when the orbiter has a clear view, and a pass that isn't canceled will be under way at a station that sees Mars when it arrives. It's delivered exactly one light time later. A station sees Mars for eleven hours after it rises.
- **The oldest data goes first.** Within a partition, no newer data leaves while older data is aboard, or lands while older data is in flight.
- A partition starts empty, and never holds more than its share. It loses data only when it's full, and then keeps what it has and loses the new.
- Data can be sent from the minute after it's recorded, but only once the partitions of higher priority have sent all that they had.
- The orbiter has one radio, which sends at full rate to the fastest pass that it can reach in that minute, after any halving for a low sky, unless the recorder runs out. In a tie, the pass that was added first gets the data.
- A pass receives just what the radio sends to it, and never more than its rate allows. What the passes receive adds up to what's delivered.
- An arrival time is the first minute by which all of the data that was kept has been delivered. An observation has none only if some is still aboard, or none was kept.
- The verdict is that it all gets home just when something is recorded and all of it is delivered. Every observation that isn't canceled then has an arrival time.
- The overflows cover just the minutes in which an observation loses data, come earliest first, and add up to what's lost.

## Low sky

A dish hears poorly near the horizon. **Low sky** is from 0 to 120 whole minutes, and is 0 in the starting plans, old saves and old files.

- Every figure goes by a pass's halved rate while Mars is low, including arrivals, losses, costs, offers and the radio's chart. So a slower pass under open sky takes the radio from a faster one if it beats that one's half. The Mb/min field keeps the rate that was typed.
- The low minutes are shaded in the station lanes, and the legend has "Mars is low: half rate" while the slider is above 0.

**Proved** (sky, credits, flows and low_sky):

- Mars is low at a station for just that many minutes after it rises, and as many before it sets. These are times on Earth.
- **While Mars is low, a pass never receives more than half its rate, rounded up.** Of the minutes when the radio is pointed at it, its "possible" figure counts each low one at exactly that half, and the others at its whole rate.
- At 0, no rate is halved, so the radio's speed and its choice of pass go by the rates that were typed. That every other answer is as it was before Low sky is only tested.
- Raising Low sky never helps. No observation loses less, or has more delivered at any minute.

## What a pass costs

A pass's longest delay is among the observations that arrive both with it and without it, so data that's lost isn't delayed. If any observation ends with more aboard without the pass, the delay reads "Past day 3", or adds ", some past day 3".

**Proved** (costs, harm and ../words):

- A pass's cost is the difference between the plan with it and the plan with only that pass canceled. It lists just the observations that would end differently, with the greatest extra loss first, and their changes add up to it.
- It counts just the deadlines that are met with the pass and not without it.
- **Canceling a pass never helps.** Its cost is never negative, no observation loses less or has more delivered at any minute, and each one that's listed loses more, leaves more aboard or arrives later.
- The longest delay never reads "–" when canceling the pass would leave more of some observation aboard, or make one arrive later.

## Deadlines

An observation's **Needed by**, in Details, is any minute from Day 1 00:00 to Day 3 23:59. Old saves and files have none.

- Choosing a day alone means 23:59, and typing a time alone means the day when the observation ends.
- A deadline is marked in its lane, and stays put when the bar moves. It reads "33 min to spare", "Just in time", "5 min late" or "Missed".
- Those that aren't met are listed under the verdict, soonest first. The arrival table has a column for deadlines only while the plan has one.

**Proved** (deadlines):

- **A deadline is met just when every megabit of its observation has landed by then.** The minutes to spare or late are exact, and it's missed just when some data is lost or left aboard.
- Every deadline is judged and counted, unless its observation is canceled.
- Deadlines never change what's sent. In plans that differ only in their deadlines, each partition keeps, loses and sends the same in every minute.

## Finding a pass

An observation that needs a pass has **Find a pass**. That asks each station for one new pass, at the rate given, that gets all of the observation home in time: by its deadline, or else by the plan's end. The search runs in a worker, so the page keeps responding.

- "Book it" adds the pass that was offered.
- Changing the rate, the selection or the plan, even from another tab, ends the search and withdraws its offers. That includes a drag that's then abandoned, and Undo doesn't bring them back.
- The rate starts at 40 Mb/min, and stays as you set it until the page is reloaded.

**Proved** (pass_search and pass_search_proofs):

- An observation needs a pass just when it loses data, leaves some aboard or is late.
- An offer's times are allowed. They're multiples of ten minutes within the plan, Mars is up throughout, and they overlap no pass in that lane, even a canceled one.
- **An offer works.** With that pass added, all of the observation gets home in time, and the plan has the verdict that the offer gave.
- **An offer is the best.** No shorter pass that's allowed at that station and rate would do, nor an earlier one that's as short. A station has no offer ("No single pass will do") only if no allowed pass would do.
- **Adding a pass does no harm.** No observation loses more, or misses a deadline that it met.

## Changing the plan

- Drag a bar to move it, or its ends to stretch it. A pass can be dragged to another station. If the strip is wider than the window, holding the pointer near its edge scrolls it.
- The lanes keep still during a drag. A pass changes station only when you move the pointer to another lane, or scroll one under it.
- Double-click a lane, or use **Add**, for a new activity. A double click on a bar, an arrival's mark or the head of a deadline's adds nothing.
- A canceled activity keeps its place in its lane, so that it can be restored.
- Escape abandons any drag that would change the plan. During a slide in Orbit, Undo, Redo and any other key that changes the plan abandon it too, and then act. So does another tab's change.
- A field is saved on Enter or when it's left, so a reload or Escape drops what's half typed.

A press acts on what you pressed, and never on what the page then puts under the pointer:

- If the first half of a double click or tap closes a dialog or a menu, or moves what was pressed, the second half does nothing.
- One click or tap after typing saves the field, and then works the control that was pressed, even if the saving moves it. If the saving withdraws an offer or ends the need for a pass, "Book it" or "Find a pass" does nothing more.

**Proved** (plan, recorder and placing):

- No two activities in a lane overlap, and a valid activity is refused only if it would overlap another. Each instrument has one partition, and the shares add up to the recorder.
- Adding, changing, canceling or deleting an activity leaves the rest of the plan as it was, and in the same order.
- Moving a divider changes only the two shares beside it, by the amount asked for or until one is empty. Changing a priority moves only that partition.
- A double click in a gap of ten minutes or more puts the new activity inside that gap. It has its usual length, as near to the click as fits, or fills the gap if that's shorter.
- Any other new activity gets a place whenever its lane has ten free minutes in a row. It takes the nearest place that has room for all of it, and is shortened only if none has. Which gap it then fills is only tested.
- A bar that's moved or stretched within its lane lands in the nearest place where it fits, and only its times change.

## Reading the timeline

- Select an observation to see its layer in the recorder and its arrival time. Drag along the ruler to move the replay.
- A name slides along its bar to stay in view. The tables list the observations and the passes, and cut a name short after three lines.
- Losses that are close together share a label, which gives their total. They're spaced for the narrowest window, so zoom in to part them.

**Proved** (../timeline/shapes):

- The loss labels add up to the overflows that they're given.

## Keeping your work

The plan is saved in your browser, and can be downloaded and opened again.

- The last 1,000 changes can be undone, until the page is reloaded or another tab changes the plan.
- While an activity's text field shows its saved value, Ctrl+Z and Ctrl+Shift+Z in it are Undo and Redo. While it shows anything else, they act on the typing alone.
- A tab that has missed another's change refuses the next edit, says so and shows the newer plan.
- **Start from** and **Open a plan** ask before they replace your plan, and offer to download it. They don't ask if it equals a starting plan or the incoming one. If another tab changes the plan before you answer, nothing is replaced or downloaded, and the page says so.
- A file or a save is checked each time that it's read. It's refused if it has an overlap, a repeated id, a wrong set of partitions, a deadline on a pass, or any number out of range, such as a deadline or Low sky.
- A save that can't be read is offered as a download, exactly as it was saved, until you discard it. A tab that's already open goes on showing the last plan that it could read.

**Proved** (plan and ../app):

- When a file or a save is read, a name that's empty or all spaces becomes "Unnamed". Nothing else changes, and no plan is refused for such a name.
- The step that replaces your plan runs only if the page has found that no work would be lost, or has asked you and been told to replace it. That **Start from** and **Open a plan** use that step is only tested.

## Limits

- The orbit is a repeating pattern and the rates are made up, so this isn't a tool for a real mission.
- Stet's pages are experimental, and this one has been tried only in Chromium.
- A browser that's killed can lose the last minute of saves.
- If two tabs save within a few milliseconds of each other, one of the changes may be lost with no warning.
- If a second save can't be read, only the later one is kept, even if the first was never downloaded.
- A pass's Details don't show that an observation would leave less aboard without it, so the "left aboard" lines can add up to more than the cost.
- A name that's only a text direction mark, such as U+200E, isn't taken for blank, so its row has nothing to click.
- The timeline can't be used in high contrast. That hides the blackouts, "Mars has set", the arrival marks, the low sky's shading and Recorder's shares, and blots most names.
- A printout needs backgrounds turned on, or it has no observation bars, blackouts or arrival marks.
- Large plans are slow. The sample keeps up with a drag, but a change took about a tenth of a second with 200 activities, and a second with every lane full (3,024). While the pass costs are showing, those are about half a second and three seconds.
- A search took about half a second in the sample, and under a second with 2,430 activities that leave the most passes to try.

## More about the checks

It's also proved that working out the totals, arrivals, verdict, overflows, and what each pass receives and costs never crashes, if memory lasts and Stet's library is right. Nothing proves that the search or the rest of the page never crashes, or how long anything takes.

As a check on the claims themselves, the forecast and the search are compared with plain models on generated plans. Undo, Redo and saving are compared with one while two tabs take turns. The page's tests also try missed saves, full storage, interrupted drags, double clicks on whatever closes, and presses after typing. They measure that labels and tables fit in windows from 320 to 1,280 pixels wide. How well "Mars has set" and "Mars is low" stand out was only judged by eye.

## The code

All of it is under site/src. Styles and tests are beside what they belong to, and helpers.tests has what the page's tests share.

| Where | What it holds |
|-|-|
| rules/ | The calculations and their proofs, with no page in them. The proofs that something "never helps" or "does no harm" rest on slower_link.stet. |
| saving.stet | The plan in the browser's storage, and any save that can't be read, whose notice is unread_save.stet. |
| preview.stet | The plan as a drag would leave it. |
| workspace.stet | The plan on show, and its forecast. |
| changes.stet | Making a change, Undo and Redo. editing.stet uses it for single activities, and plan_files.stet for whole plans. |
| selection.stet | The selected activity, and the panel that's showing. |
| search.stet | The search's offers. It runs rules/pass_search.stet, and panels/search_form.stet shows them. |
| stray_presses.stet, typing.stet | Dropping a double click's stray half, and saving a field before a press or a drag. |
| app.stet, timeline/, replay/, panels/, tables/ | The views. |

The page uses Stet's look, data_table, sortable and its dragging helper, the divider from panes, the buttons from zoomable, undo, uploads, icons, dialog, toasts, tabs, menus, tooltips and shortcuts. It leaves out four parts that might seem to fit:

- `dialog.confirm` has two answers, and "Replace this plan?" has three, so that's an `AlertDialog`.
- `Zoomable` scales a picture both ways, and pans when it's dragged. Here only time should stretch, and a drag moves a bar.
- The dragging helper's `scroll_near_edges` goes by a box's own edges, and the strip's left edge is hidden under the lanes' headings.
- `Panes` keeps its sizes in pixels, but the recorder's shares have to be exact megabits.
