# What the Robot Tries Next

This page is for an engineer who decides how a warehouse robot behaves. You change the order in which the robot tries things, and the page replays your test situations and takes you to the first decision that changed.

The robot's behavior is an **outline**, which is also called a behavior tree. Each line of it is one of three things.

- A **condition**, such as "Battery below 20%?", succeeds or fails at once.
- An **action**, such as "Drive to the dock by main aisle", takes time, and then succeeds or fails.
- A **branch** holds other lines, which are its children. A **sequence** does them in order, and fails as soon as one fails. A **fallback** tries them in order, and succeeds as soon as one succeeds. A **retry** is a sequence that starts again a second after it fails, until its tries are used up.

The top lines are the robot's **goals**. Every second it tries them from the top, as a fallback does, so a higher goal interrupts a lower one. This is the second of the sample's four goals:

```
Recharge (sequence)
  Battery below 20%?
  Reach the dock (fallback)
    Drive to the dock by main aisle
    Drive to the dock by back aisle
  Charge for 20 s
```

A **situation** is a script to try the outline in. It says where the robot starts, with how much battery, and which **events** happen when, such as a blocked aisle. Replaying it gives a **record** of the robot's actions.

## Try it

You need Stet, and Node 22.15 or later. Run this in the project's folder, and open http://127.0.0.1:8080.

```sh
stet run --watch
```

The outline is on the left, the open situation is in the middle, and the report is on the right, with a card for each situation. The page has no server, and keeps your work in the browser. Stet's web pages are experimental, and this one has been tried only in Chromium.

The page starts with a sample, which "Reset" brings back. Suppose that you want the robot to finish a delivery before it recharges.

1. Click **Put Deliver above Recharge** in the report. It says "Decisions changed in 2 of 5 situations".
2. Read the open card, "Blocked aisle, low battery". It says "First change at 0:13", with "Drive to the dock by main aisle" before and "Drive to packing by main aisle, continued" now. Its reason is "“Deliver” now gets a turn. “Recharge” is no longer tried."
3. See what that costs. The situation expects that the "Battery stays above 0%", and that is now "Broken at 0:33" and "Newly broken". Click **Broken at 0:33** to see the robot with a flat battery.
4. Click **Undo**, and the expectation is "Met" and "Mended".

From there, you can make it your own.

- **Arrange the outline.** Drag a line, or select it to move, edit or delete it. "Add line" adds one, and a branch's form can give it a time limit.
- **Play or scrub a situation.** The outline marks who holds control and what was interrupted, and the words under the floor say what the robot would try next.
- **Script a situation.** Add events on the timeline, and drag their handles. "Set up" has the starting battery, place and length.
- **Say what it expects,** on its card. A **sweep** then checks that over a range of starting batteries, or of one event's starts.
- **Read the report.** It also has rapid switching between goals and inside one, the actions never reached, and those that are tried but never get to work.

## How far to trust it

The replay is proved, for every outline and situation: fallbacks keep their order, an interrupted action stops before another takes its motor, and no branch outstays its time limit. So are the second of the first change, and the verdicts of expectations and sweeps. The compiler checks that a replay can't depend on a clock, chance or storage.

The page around the replay is only tested. That includes typing, dragging, saving, Undo and several tabs, and every mark, word, reason and count that it shows. Finding rapid switching is only tested too. [What's proved](#whats-proved) and [What's only tested](#whats-only-tested) have the detail.

## The rules

### These must always hold

1. The same outline and situation always produce the same record of actions. Expectations, sweeps and time limits that never run out make no difference to it.
2. An interrupted action is stopped before another takes over its motor.
3. A fallback tries a later child only when every earlier one has failed.
4. A branch never holds control for longer than its time limit at a stretch.
5. An expectation is shown as broken just when the replay breaks it.
6. Each value of a sweep gets the verdict that it would get if the situation were set up that way by hand, and its variant marks no action as never reached that its replay tries. A result for an outline or script that has since changed is never shown as current.
7. Your saved work changes only by an edit that you make, and a tab whose save failed never erases another's.

### Running an outline

- Time goes in whole seconds. When a goal succeeds, no later goal is tried in that second, so the robot rests for it.
- A branch carries on with the child that was running, unless it's set to **recheck** from its first child every second. So in a fallback that doesn't recheck, the earlier children failed since the fallback took control, and perhaps not in this second.
- An empty sequence or retry succeeds, and an empty fallback fails.
- A line is **interrupted** if it loses control with more to do, even between two of its actions, other than by a time limit. It starts afresh when its turn comes again.
- One action works at a time, and the record has only those that were working. Driving, charging and holding still use the wheels, picking up and putting down use the lift, and the rest use the siren.
- After an action is interrupted or out of time, a drive takes one second to stop, and the lift takes two. The next action is chosen at once, and waits only if it needs that motor.
- A battery leak takes an extra 1% a second, whatever the robot is doing.
- An outline has up to 100 lines. There are up to 12 situations, each with up to 12 events and 20 to 240 seconds.

### Time limits

- Any branch can have a limit of 1 to 120 s. A blank field means none, which is how a branch starts out.
- Its clock starts when it takes control, and again whenever it starts afresh. Rechecking and a retry's next try don't restart it, and it runs while an action waits for its motor. Nested branches each have their own.
- In the second that it's due, the branch is tried as usual, and if it succeeds or fails, that stands. If it would go on, it's **out of time** and fails, whatever children or tries it has left, and its parent goes on in that second. If it's interrupted in that second, it isn't tried, and so isn't out of time.
- Nothing in it works in that second, though what was tried counts as reached. The action that was working gets no credit, and is recorded as "Out of time", even if a recheck inside the branch would have dropped it just then.
- The outline marks the branch as out of time, and the lines in it that had more to do as **cut short**. The words under the floor name it, and before then they allow for its limit in saying what comes next.

### The report

- The report compares the outline with the **earlier outline**. That's the one from before your last edit of it, unless you pin one to compare several edits with.
- A **decision** is to start an action, to continue one, or to do nothing. Two lines with the very same action make the same decision, even in different goals.
- The reason for a first change names a branch that's out of time in just one of the two outlines. That may have been at an earlier second, if the two have been at different points ever since.
- An action is **reached** if it's tried in some situation, even if it fails at once. If it's reached but is on no situation's record, it **never gets to work**.
- Switching is **rapid** when there are four switches with at most fifteen seconds from first to last, and spells that share a switch are one. Changes of the goal in control are counted apart from each goal's own switches. A **switch inside a goal** is an action that the record has as interrupted while its goal still holds control, so failures, retries and running out of time don't count.

### Expectations

A situation has up to six, and its card gives their verdicts.

| Expectation | It's broken at |
|-|-|
| Delivers at least N (1–20) | the last second, if the card counts fewer |
| Battery stays above N% (0–99) | the first second that shows N% or less |
| Never drives near a person | the first close call |
| ACTION within N s of TROUBLE (0–60), for any action but a drive | the first missed deadline |

- Each time the trouble begins, the action has to work in that second or one of the next N, on any line and with any length. Waiting for a motor isn't working. Events that overlap or touch begin once, and one with no length never begins.
- An unanswered wait whose deadline is past the last second isn't judged. With nothing judged, the verdict is "Not tested", which isn't broken.
- "Newly broken" and "Mended" compare with the earlier outline. Both outlines are judged by the present expectations.

### Sweeps and variants

- A situation has at most one sweep, over up to 101 consecutive values. A range is refused if it's backward or oversized, or goes beyond 100% or the situation's end.
- A swept event keeps its length, cut off at the situation's end. If the situation is shortened later, the sweep keeps its range, and an event that starts past the end doesn't happen. Removing that event removes the sweep, and removing another doesn't disturb it.
- A value **breaks** if any expectation is broken there. It's **not tested** if every expectation is "Not tested" there, and otherwise it **holds**. Values that aren't tested are low gray bars, and have a line of their own. The card says how many hold only if some do and none breaks.
- A sweep that breaks counts its situation, once, under "Expectations broken". The other counts and lists ignore sweeps.
- Sweeps rerun after every edit, which doesn't wait for them. Until one is finished it says "Checking…", and isn't counted. A result waits while a button or the report is being pressed, so that nothing moves under the pointer.
- Choosing a value on the card's strip opens its **variant**, which is the situation at that value, at its earliest broken second or else 0:00. It isn't saved, and its script can't be edited. The middle of the page and the outline show the variant, and the report goes on showing the saved situations.
- A variant stays open through edits of the outline. Back leaves it, and so does choosing a situation, any change to the situations, or a change in another tab. "Keep as a situation" adds it, if there's room, with the expectations and no sweep.

### Editing

- After an edit of the outline, the page goes to the open situation's first change. If the edit, or its Undo or Redo, changed decisions only in other situations, it opens the first of those at its change, unless a variant is open. That goes by what this one edit changed, even while an older outline is pinned.
- A report that's beside the floor then shows both its headline and the open card, or the top of a card that's too tall. It keeps that card in view as sweeps finish, until you scroll or use the report.
- A line with a "before" or "now" badge wraps, so that none of its words are cut off.
- The form for an expectation or a sweep changes nothing until it's saved. Set up keeps what's typed, however it's closed.
- A click on a button, or anywhere in the report, that ends typing in a line's field or Set up keeps the entry, and then does what it would have done after Enter. If the entry takes away what was pressed, the click does nothing. A note of switching counts as taken away if its spell no longer starts at that second, and so does an event if the entry opens another situation.
- An event's times change only when one of its two handles is moved by the keys, or dragged sideways by more than 2 pixels with a mouse or 10 with a finger. A swipe up or down only scrolls.
- K plays and pauses, the comma and the period step, and "?" opens Help, except in a field, an open menu or a dialog. In the outline, any other character goes to the next line that begins with it.

### Keeping your work

- Work can be downloaded as a file and opened again. Work from before there were expectations or time limits opens with none.
- Reset and Open ask before they replace a workspace that differs both from the sample and from what would replace it. Cancel or Escape changes nothing. A line that was moved and moved back is no difference.
- Undo and the earlier outline last until the page is reloaded. A change in another tab clears Undo, and the earlier outline too unless it's pinned.
- A change that would overwrite another tab's is refused, unless the two are within a few milliseconds.
- If a save fails, the page says so and editing goes on, and the next save that works has all of the changes. But if another tab has saved in between, this one says at each edit that its own changes can't be saved, and offers them as a file. Reloading it, or undoing those changes, shows the other tab's work.
- If what's saved can't be read, the page says so, shows the sample, and offers the saved text as a file.

## Accepted limits

- A browser that's killed may lose its last minute of work.
- An entry that's still being typed is lost on a reload.
- The reason for a change may mismatch lines that came from another file or tab.
- Undo keeps 200 steps.
- A time limit is in seconds, whatever unit is typed.
- The words under the floor can promise a retry that starts just as its limit is due.
- An action that finishes just as the situation ends is "Still going", and its tote isn't counted.
- A double click on an event's × removes two events, since the next row moves under the pointer.
- Under a recheck, the reason that an action is never reached can disagree with the record. It may say that the lines before it never all succeed, when they do and the recheck takes its turn away.
- Much of the timeline is invisible in forced (high-contrast) colors.
- Names are cut short from about ten levels deep in the outline.
- A tab that runs an older page, from before there were time limits, erases them when it saves. Reloading old tabs avoids that.

## What's proved

These hold for every outline and situation, unless a replay panics or never ends. They're about what the rules work out, and not about how the page feeds them or shows their answers.

- **The record is true** (account.stet, replay.stet). The robot starts as its situation says, and meets just the scripted troubles. An action is recorded for just the seconds in which it worked, and with the way that it ended. A tote changes hands just when its pick-up or put-down succeeds. That an action which is recorded as out of time was inside the branch that ran out is only tested.
- **Motors** (record.stet, harms.stet). Rule 2 holds, with the motors and stopping times above. One action works at a time, and a chosen action waits for nothing but its motor.
- **Branches** (decide.stet, choosing.stet, outline.stet, harms.stet). Rule 3 holds, and no failure is made up. Sequences, fallbacks, retries and goals try their children in order, and carry on, recheck, start afresh and end as described above. The robot chooses just the action that this gives control to.
- **Time limits** (decide.stet, timing.stet, unused_limits.stet). Rule 4 holds. A branch is out of time just when it has held control for all of its limit and would go on, and then nothing in it is chosen.
- **Rule 1** (harms.stet, unused_limits.stet). Taking away expectations, a sweep or limits that never ran out leaves the record as it was. The rest of that rule is checked by the compiler, since `replay` and `Trial.new` are declared `uses nothing`.
- **The robot** (robot.stet, harms.stet). Each condition reads just its own sensor, and an action fails or is done just for the reasons in robot.stet. The robot moves a tile at a time, only during a drive that's on record, and never with a flat battery or through a barrier. It gains charge only by charging, and a leak takes its 1%. That its routes keep to the floor and arrive, and how fast its actions drain and fill the battery, are only tested.
- **The first change** (compare.stet, trial.stet). The reported second is the first at which the two outlines' decisions differ, and the reported decisions are theirs. If none is reported, they choose the same action at every second. It's only tested that starting an action again is told apart from continuing it, and that equal decisions mean equal behavior.
- **Findings** (findings.stet, trial.stet). The actions that are listed as never reached, and as never getting to work, are just those that are. A goal's times are just the seconds in which it held control. That the two lists look at every line of the outline, in its order, is only tested.
- **Verdicts** (expectation.stet, trial.stet). An expectation is judged broken just when the replay breaks it, and at the first second that it does. It's "Not tested" just when no wait was judged. That the card counts deliveries as the verdict does is only tested.
- **Sweeps** (sweep.stet, survey.stet). A variant differs from its situation only in the swept value, and in having no sweep. A finished sweep lists just the right values as breaking, newly breaking, holding and not tested, and never uses a result for another outline or script. Ranges are refused, and sweeps follow their events, as described above. That a sweep does finish is only tested.
- **Edits** (situation.stet, outline.stet). Dragging one end of an event leaves the other as it was. A new line never shares an id with another in the outline. That the same goes for lines that you've deleted is only tested.
- **Reset and Open** (app.stet). They replace the workspace only after a yes, or after finding that none of your work would be lost. That finding is only tested, and the proof rests on Stet's experimental model of a page.

Every edit and every load checks, as it runs, that the outline is a tree and that the workspace keeps to its limits.

## What's only tested

- Generated replays, up to the largest, are compared with a second interpreter that works in another way, and so is what the report finds in them. The two share the floor and the robot's physics, which have example tests.
- Generated outlines also test the marks for interrupted and cut-short lines, the reasons, what's said to come next, a variant's marks, and that edits leave every line in the tree once. Generated sweeps are compared with situations that are set up by hand.
- An interruption, and a drive that meets a barrier, are each tried at every second that they can happen in, against answers worked out by hand.
- Page tests follow the example above, read back each part of the page, and try the keys, dragging, Undo, files, full or damaged storage, and the largest workspace and sweeps. Three tabs take drawn turns while saves fail, drawn strokes are made on an event's row, and a click that ends typing is compared with the same click after Enter.
- The real worker that runs sweeps, going on without it, a really full storage and a drag with the middle button were tried only by hand. Touch is emulated, and no real phone has been tried.

## The code

The code is in site/src.

- **rules/** has no vars or views. Start with replay.stet, which runs an outline through a situation. account.stet, harms.stet, timing.stet and unused_limits.stet have only claims and their proofs.
- **state/** has the vars. Every change to the workspace goes through bench.stet, and saving.stet explains why no tab erases another's work. baseline.stet has the earlier outline, replays.stet has what the report shows, and stage.stet has the open situation.
- **views/** draws them, and app.stet lays out the page.

Tests are beside the file that they test, or in site/src itself if they cover the whole page. The page tests share helpers.tests, and generated outlines and situations come from rules/drawn.tests. The spec functions, the second interpreter in rules/model.tests and the claims in harms.stet repeat parts of the code on purpose, so that one slip can't change both.

To check a change, run `stet prove --thorough` and then `stet test --thorough --scripts`. The page tests need Chromium.

The page uses Stet's look, tree view, data table, diff view, undo, range slider, file button, icons, menus, tabs, dialog, toasts, tooltips and shortcuts. These parts were left:

- extra/sortable, since the tree view moves the outline's lines, and the order of situations means nothing.
- extra/panes, since the three columns have to become one scrolling page on a small screen.
- extra/zoomable, since the whole floor always fits.
- extra/code_view, since the outline isn't edited as text.
- widgets/combobox, since no list has more than thirteen choices.
- widgets/range_slider for a sweep's range, since its ends are exact numbers that are quicker to type. On an event's row it draws the handles and takes the keys, but not the pointer, since it jumps to any press.
