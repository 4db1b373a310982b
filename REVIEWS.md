# Reviews

## 2027-01-09, after time limits (c99f5ff)

One small bug, in the words under the floor. No record, verdict or first change was found wrong.

### What was tried

All of it was on the built page, in Chromium, with the real worker.

- About 700 generated outlines, each in three situations and with one limit set, changed or cleared in its form, were compared with a separately written interpreter. Records, verdicts, first changes, out-of-time marks and words, both lists of actions and the counts of sweeps all agreed, over some 11,000 actions that ran out of time. Every reason named the edited branch.
- About 2,600 random clicks, drags and entries gave no panic, and the timeline always matched the saved work, outside variants.
- Odd entries for a limit and in Set up, clicks that end typing, twin situations, Undo, two tabs, and Download, Reset and Open in turn. Files that were cut short, or had impossible limits or repeated ids, changed nothing.
- An outline 100 lines deep with twelve of the largest sweeps, which finished in about 5 s, and narrow and short windows.

### Bugs

1. **The words under the floor promise a next try that the limit rules out.**
   - Input: in the sample, give "Grip" a limit of 4 s. In "Slippery totes", go to 0:08, 0:09 or 0:10. With 8 s, the same happens at 0:12 to 0:14.
   - Right answer: words that don't promise another try, such as that "Grip" reaches its limit at 0:12, or that "Call for help for 5 s" is next. The pick-up ends at 0:11, so a next try would start at 0:12, when "Grip" is due and nothing in it works. README.md says that what's said to come next allows for the limit, and with 3 s it does.
   - What it did: it said "If this fails, it tries “Grip” again." The pick-up does fail at 0:11, and only then do the words say "Try 1 has failed, and “Grip” reaches its limit in a second." The next action on record is the call for help, at 0:12.

### For the owner to decide

- **A tab that was opened before time limits existed erases them.** With the page of d2a4043 open in one tab, give "Grip" 5 s in a new tab, and then rename "Fetch" in the old one. The limit is gone, with no warning and no Undo. Reloading old tabs after the update avoids it.
- **After a drive is out of time, the next drive starts a second late.** Take a fallback over a sequence with a limit of 3 s that drives to the shelf by the main aisle, and then a drive by the back aisle. The first is "Out of time" at 0:03, and the second starts at 0:04, once the wheels have stopped. README.md chose this by the brief's motor rule. The ticket says that the parent goes on "as after any failure", and after a failure there's no wait.
- **Deep lines lose their names.** At 1280 by 720, add a goal and nest sequences in it. Names are cut from the 10th level and gone from the 13th, and scrolling sideways doesn't bring them back.
- **A limit typed as "1 min" becomes 1 s,** with no warning, though the line does then say "within 1 s". "1:30" and "8 sec" are refused with a message.
