# Orbiter Recorder Timeline

A Mars orbiter gathers data faster than it can send it home. On this page you plan three days for one. Observations fill the recorder's partitions, ground station passes drain them, and you see what gets lost and when the rest reaches Earth. The first plan loses 3,827 Mb. Can you get it all home?

- **Drag** a bar to move it, or its ends to stretch it. A pass can be dragged to another station. Double-click a lane, or use **Add**, for a new one.
- **Select an observation** to see its layer in the recorder and its arrival time. **Select a pass** to see what canceling it would cost. The tables below the timeline list both.
- **Play**, or drag along the ruler, to watch the data cross to Earth.
- **Recorder** sets the partitions' shares and priorities, and **Orbit** sets the light time and the blackouts.

The plan is saved in your browser, and can be downloaded and opened again. Every change to it can be undone, and Help lists the keys.

It's written in Stet, whose pages are experimental, and has been tried only in Chromium. It has no server.

    stet run --watch    # serves the page, and needs Node 22.15 or later
    stet prove          # proves the claims
    stet test           # runs the tests, some of which need Chromium
    stet release        # writes the site to site/dist

## The model

Time is in whole minutes, on one clock for both planets, and data is in whole megabits (Mb). The orbit is a repeating pattern and the rates are made up, so this isn't a tool for a real mission.

- The recorder starts empty. When a partition is full, it keeps what it has and loses the new data. Data can be sent from the minute after it's recorded.
- A pass's times are those on Earth, so the orbiter sends one light time earlier. A station listens only while it has a pass and Mars is above its horizon, which is eleven hours a day.
- The orbiter has one radio. Where passes overlap it sends to the fastest, or in a tie to the one that was added first.
- An observation's arrival time is when the last of its data that wasn't lost lands. If some is still aboard when the plan ends, it shows "After day 3", and if all was lost, "Never".
- A pass's cost is the difference between the plan with it and the same plan without it. A canceled activity keeps its place in its lane, so that it can be restored.

## The rules, and how they're checked

These are **proved** for every plan. The code is in site/src/rules, and the main claims are in promises.stet, ledger.stet and history.stet.

- **Every megabit is accounted for.** At any minute, what an observation has recorded equals what's delivered, in flight, still stored and lost, and none of those is negative.
- **Nothing is sent unheard.** Data is sent only when the orbiter has a clear view, and a pass that isn't canceled will be under way at a station that sees Mars when it arrives. It's delivered exactly one light time later. The hours in which each station sees Mars are only tested.
- **The oldest data goes first.** Within a partition, no newer data leaves while older data is aboard, or lands while older data is in flight.
- A partition never holds more than its share, and loses data only when it's full.
- A partition sends only when all those of higher priority have sent everything that they had. The radio sends at the rate of the fastest pass that it can reach, unless the recorder runs out.
- An arrival time is the first minute by which all of the data that was kept has been delivered.
- No two activities in a lane overlap. Each instrument has one partition, and the shares add up to the recorder. A saved or opened plan is checked for these as it's read, and refused if it breaks one.

The proofs are about the answers that the code gives, and don't show that it never panics.

These are **only tested**:

- The totals over all four partitions, the list of overflows, what each pass receives, and what canceling it costs. The forecast is also compared, on generated plans, with a plain model that keeps real queues.
- Where a dragged bar lands.
- All that the page draws and does, including its figures, charts, gestures, fields, undo, saving and files.

The sample's forecast keeps up with a drag. With 200 activities a change took about a tenth of a second, and with every lane full (3,024) about one second.

## The code

Under site/src, rules/ has no page in it, and workspace.stet holds the plan and derives the forecast. The views are in timeline/, replay/, panels/ and tables/, with their styles and tests beside them.

The page uses Stet's look, data_table, sortable and its dragging helper, the divider from panes, the buttons from zoomable, undo, uploads, icons, dialog, toasts, tabs, menus, tooltips and shortcuts. It leaves out two parts that might seem to fit:

- `Zoomable` scales a picture both ways, and pans when it's dragged. Here only time should stretch, and a drag moves a bar.
- `Panes` keeps its sizes in pixels, but the recorder's shares have to be exact megabits.
