# Reviews

## 2027-01-09, after time limits (c99f5ff)

One small bug, in the words under the floor. No record, verdict or first change was found wrong.

### What was tried

All of it was on the built page, in Chromium, with the real worker.

- About 700 generated outlines, each in three situations and with one limit set, changed or cleared in its form, were compared with a separately written interpreter. Records, verdicts, first changes, out-of-time marks and words, both lists of actions and the counts of sweeps all agreed, over some 11,000 actions that ran out of time. Every reason named the edited branch.
- About 2,600 random clicks, drags and entries gave no panic, and the timeline always matched the saved work, outside variants.
- Odd entries for a limit and in Set up, clicks that end typing, twin situations, Undo, two tabs, and Download, Reset and Open in turn. Files that were cut short, or had impossible limits or repeated ids, changed nothing.
- An outline 100 lines deep with twelve of the largest sweeps, which finished in about 5 s, and narrow and short windows.

### Bugs

1. **The words under the floor promise a next try that the limit rules out.**
   - Input: in the sample, give "Grip" a limit of 4 s. In "Slippery totes", go to 0:08, 0:09 or 0:10. With 8 s, the same happens at 0:12 to 0:14.
   - Right answer: words that don't promise another try, such as that "Grip" reaches its limit at 0:12, or that "Call for help for 5 s" is next. The pick-up ends at 0:11, so a next try would start at 0:12, when "Grip" is due and nothing in it works. README.md says that what's said to come next allows for the limit, and with 3 s it does.
   - What it did: it said "If this fails, it tries “Grip” again." The pick-up does fail at 0:11, and only then do the words say "Try 1 has failed, and “Grip” reaches its limit in a second." The next action on record is the call for help, at 0:12.

### For the owner to decide

- **A tab that was opened before time limits existed erases them.** With the page of d2a4043 open in one tab, give "Grip" 5 s in a new tab, and then rename "Fetch" in the old one. The limit is gone, with no warning and no Undo. Reloading old tabs after the update avoids it.
- **After a drive is out of time, the next drive starts a second late.** Take a fallback over a sequence with a limit of 3 s that drives to the shelf by the main aisle, and then a drive by the back aisle. The first is "Out of time" at 0:03, and the second starts at 0:04, once the wheels have stopped. README.md chose this by the brief's motor rule. The ticket says that the parent goes on "as after any failure", and after a failure there's no wait.
- **Deep lines lose their names.** At 1280 by 720, add a goal and nest sequences in it. Names are cut from the 10th level and gone from the 13th, and scrolling sideways doesn't bring them back.
- **A limit typed as "1 min" becomes 1 s,** with no warning, though the line does then say "within 1 s". "1:30" and "8 sec" are refused with a message.

## 2027-01-09, a second look (43589c6)

Four new bugs, all in the page around the rules. The first two change saved work with no warning. No first change, reason or count was found wrong. The bug above is still open.

Since then, these four have been fixed, and a click on an event's row no longer edits it. The owner has accepted the bug above, the unit of a limit and Undo's 200 steps, which README.md gives as limits.

### What was tried

All of it was on the built page, in Chromium, and where the review above didn't look. Touch was emulated, and no real phone was used.

- Moves in place of limits: about 1,170 moves and deletions, from the sample with random rechecks, kinds and limits, were compared in all five situations with a separately written interpreter. The 2,100 first changes, the tallies and whether switching was rapid all agreed. So did what the reasons say of lines and branches, apart from six that name a condition as a goal, which were only read.
- 80 drags in a scrolled outline of 98 lines with long names, drags that end typing, closed branches, and moving lines by the keys.
- A finger at phone and tablet sizes, the shortcuts with the focus on each kind of control, and dark and high-contrast colors.
- Events of no length, at either end and past the end. Undo during a drag and inside a field, editing during play, and the record's pages and sorting.
- The outline's marks in a variant, sweeps while offline, and storage that's full or blocked.
- Long, blank, emoji, Japanese and Hebrew names. Files that were empty, huge or deeply nested, or had a byte order mark, negative ids or reversed lines.

### Bugs

1. **Scrolling with a finger rewrites the script.**
   - Input: open the sample on a touch screen, at 390 by 800. Put a finger on the yellow band of "Main aisle blocked", a quarter of the way along its row and away from both handles. Swipe straight up to scroll. The same happens at 820 by 1100 and 1180 by 820, and on the empty part of the row.
   - Right answer: the page scrolls, and the event stays at 0:10–0:44. Nobody dragged an end, and a saved situation is what every later edit is judged by.
   - What it did: the page scrolled, and the event became 0:25–0:44 and was saved. The card's lowest battery went from 1% to 11%. There was no notice, and on the phone Undo was off the screen. Undo mends it if it's noticed, but not after a reload.
2. **After a save has failed, a tab erases another tab's saved work.** It needs full storage, so it's rare.
   - Input: in tab A, remove the event "Person nearby", fill the site's local storage with other keys, and add a goal. A says that it couldn't save. In a new tab B, move "Deliver" up, which is saved. Back in A, delete "Fetch", which makes the work small enough to save.
   - Right answer: B's move is kept, or A's change is refused. README.md says "A change that would overwrite another tab's is refused". With room in storage, the same steps keep the move.
   - What it did: "Deliver" was below "Recharge" again in what's saved, and neither tab said anything. B's Undo was cleared, and A's doesn't bring the move back.
3. **In a variant, the action that holds control can be marked "never reached".**
   - Input: in the sample, add a sweep to "Blocked aisle, low battery" and save it as offered. Choose 100%, and go to 0:20.
   - Right answer: "Drive to packing by back aisle" has the mark "holds control", as it does after "Keep as a situation". README.md says that the outline shows the variant, and that only the report stays with the saved situations.
   - What it did: the row is highlighted and the robot is making that drive, but its mark says "never reached in any situation". That mark also takes the place of "succeeded" at 0:29, and of "interrupted" at 0:16 of the variant at 35%.
4. **The keys for playing and stepping do nothing after a line is clicked or moved.**
   - Input: in the sample, click or drag any line. Press K, the period, the comma or "?".
   - Right answer: they play, step and open Help. Help lists them with no exception, no field is being typed in, and stepping on from the first change is the natural thing to do after a move.
   - What it did: nothing, until the focus left the outline. Ctrl+Z does work there.

### For the owner to decide

- **A plain click on an event's row edits the event.** A click in the middle of the sample's 0:10–0:44 band makes it 0:10–0:27, and dragging the band shortens it in place of moving it. On the lanes just below, the same click only goes to that second. README.md speaks only of dragging the ends.
- **Undo keeps 200 steps, and a held arrow key uses one for each repeat.** Delete "Fetch", and then move an event's end to and fro by 210 repeats of the arrow keys. "Fetch" can no longer be brought back. README.md says that Undo lasts until a reload, and gives no limit.
- **A double click on an event's × removes two events,** since the next row moves under the pointer.
- **The reason that an action is never reached can disagree with the record.** Take a sequence that rechecks, over "Sound horn for 2 s", "Hold still for 1 s" and a call for help. The call is rightly listed, but because "the lines before it never all succeed", while the record shows both succeeding over and over. It's the recheck that keeps it from its turn.
- **With high-contrast (forced) colors, much of the timeline is invisible:** the goals' bars, the events' bands and handles, and the cursor.
