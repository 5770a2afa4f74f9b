# Reviews

## 2027-01-08, of f74a783

Three bugs, all in how the page takes presses. No wrong forecast was found.

### What I tried

All of it was on the built page, in Chromium.

- 80 generated plans, with the orbit, Low sky, rates and shares at their limits, against a model written for this review. Verdicts, arrivals, deadlines, receptions, costs, offers and bookings all agreed (2,352 comparisons).
- 1,800 random drags, clicks, keys and entries. After each, the bars and the verdict matched the save.
- Odd text and huge numbers in the fields, and 19 odd or damaged files.
- Two tabs, full storage, an unreadable save, touch, 320 pixels, and replacing a plan and getting it back.
- Every lane full (3,024 activities) with Low sky at 120. A change took 0.6 s, or 4 s with 100 pass costs showing. A search among 2,430 activities took about 1 s.

### Bugs

**1. A double click on a dialog's button or a menu's item adds an activity to the lane behind it.**

- Input: in the sample, in a window of 1,280 by 800, cancel Pass 1, which gives "11,869 Mb lost". Choose "Start from", "Mars at its farthest", and double-click "Keep this plan".
- Right: the plan is kept as it was. Only a double click in a lane should add an activity (README.md).
- Seen: the camera gains "Observation 1", Day 2 10:50 to 12:50. It's saved with no notice, and the verdict is "15,520 Mb lost".
- With "Replace" or "Download and replace", the new plan gains one, and reads "23,460 Mb lost" in place of "22,960 Mb lost". The page says "Undo brings back the plan that you had.", but one Undo doesn't.
- In the untouched sample, a double click on Add's "Madrid pass" adds the pass and a camera observation too, giving "4,140 Mb lost" in place of "3,200 Mb lost". One on Help's "Close" adds a Canberra pass.

**2. After Undo during a slide, the page can show an orbit that isn't saved.**

- Input: in the sample, drag Low sky to 120 and let go. Drag it to the left, press Ctrl+Z while still holding it, drag it back to 120 and let go.
- Right: either Undo ends the slide and Low sky is 0, or it's 120 and saved. What's left on show should be what's saved (README.md).
- Seen: the slider stays at 120, and Details says that Pass 1 costs "9,002 Mb lost", while "Pass costs" says "8,042 Mb lost". The download has no low sky, and a reload brings back 0. Nothing warns of it.

**3. The first press after typing an observation's first deadline is lost.**

- Input: in the sample, select Valles Marineris, type 20:00 in the deadline's Time, and without pressing Enter click "Find a pass".
- Right: the deadline is set and the search runs, as it does after typing in Mb/min. A field is saved when it's left (README.md), so Enter shouldn't be needed.
- Seen: the deadline is set, the button moves down 82 pixels (at 1,400 wide), and there's no search until it's pressed again. "Cancel this observation", "Delete", "Close details" and the Orbit tab lose the click too. A tap on a phone is lost in the same way.

### For the owner to decide

README.md names the first three, and I saw each happen.

- **A killed browser loses recent saves.** Pass 1 was canceled about a second before the kill, and was back afterward. Is that acceptable, or should saves outlast a crash?
- **Two tabs that save at the same instant lose one change,** with no warning, in 10 tries of 10. It took a script to time that, so one person is unlikely to.
- **A second unreadable save erases the first,** even if it was never downloaded.
- **A pass's details can seem not to add up.** The radar records from Day 1 00:00 and from 12:00, each for 100 minutes at 50, and Madrid has a pass from 04:00 to 08:00 at 40. Its cost is "5,000 Mb lost", but the lines below say "5,000 Mb lost" and "5,000 Mb left aboard". The observation that would be lost would leave 5,000 Mb less aboard, and that isn't shown.
- **A name can still be invisible.** One that's only a text direction mark (U+200E) isn't taken for blank, so its row has nothing to click.

## 2027-01-08, second review, of 9988294

One more bug, in dragging a pass. No wrong figure or chart was found. The code hasn't changed since the review above, and I didn't try its findings again.

### What I tried

All of it was on the built page, in Chromium. Touch, window sizes and high contrast were emulated.

- The replay and the drawings, on 40 generated plans, against a model written for this review. The replay's totals, gauges, captions and waves, the layers, the radio's chart, the dashed lines, the lanes' shading and Recorder's peaks all agreed (3,680 comparisons).
- Drags while the page is scrolled, with two fingers, with a shaky press, and with a key or the right button pressed midway.
- Keys in fields, menus, dividers and the priority list, and sorting and paging the tables.
- A search with the connection down and then back, 40 searches in a row, and typing during a search or the replay.
- Blocked storage, Back after another tab's change, the same file twice, files in other encodings, and huge or negative ids.
- Printing, and high contrast.

### Bugs

**1. A pass that's dragged straight along its lane can land at another station.**

- Input: the sample, in a window of 1,024 by 1,366, as on a large tablet held upright. Choose "Pass costs", select Pass 1, and scroll to the foot of the page, where the station lanes, Details and the costs are all in view. Drag Pass 2 to the right by 18 pixels, keeping the pointer level. A mouse and a finger do the same.
- Right: Pass 2 stays at Canberra, Day 1 18:30 to 23:30, and the verdict is "2,875 Mb lost". The same drag gives that when the page is scrolled less far. The pointer never moved toward another lane.
- Seen: the page slides down 73 pixels under the pointer during the drag. Pass 2 is saved at Goldstone, where Mars sets at 19:30, and the verdict is "7,949 Mb lost". There's no notice, though Undo is there for someone who sees it.

### For the owner to decide

- **Ctrl+Z just after Enter in a field takes back only the text.** Set Valles Marineris to 77 Mb/min, press Enter and then Ctrl+Z. The field reads 40, but the verdict is still that of 77, "10,487 Mb lost", until the field is left. Clicking Undo at that point puts 77 back, and it takes a second Undo to get 40. Should Ctrl+Z undo the change there, as Help suggests?
- **An arrow key during a drag throws the drag away.** Drag Valles Marineris from 06:00 to 09:20, press the right arrow to nudge it, and let go. It's saved at 06:10. Escape in place of letting go also leaves it at 06:10, and not where it began.
- **The timeline can't be used in high contrast** (forced colors, light or dark). Blackouts, "Mars has set" and the arrival marks vanish, and most names are unreadable blots. In the dark one I also tried Low sky and Recorder, whose shading, shares and dividers are invisible. Is that mode meant to work?
- **A printout has no observation bars,** and no blackouts or arrival marks, unless backgrounds are printed, which by default they aren't. The names and tables do print.
