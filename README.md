# What the Robot Tries Next

A workbench for a warehouse robot's behavior tree. You reorder the robot's outline, and the page replays every saved situation and takes you to the first decision that changed.

It's written in Stet, whose web pages are experimental. It has no server, and has been tried only in Chromium. `stet run --watch` serves it at http://127.0.0.1:8080, and needs Node 22.15 or later.

## Using it

- **Begin with one of the three edits on the right.** One strands the robot a tile from its dock, one makes it dither, and one cuts off two of its actions.
- **Arrange the outline.** Drag a line, or select it to move, edit or delete it. "Add line" has conditions, timed actions, sequences, fallbacks and retries.
- **Give a branch a time limit,** in the form that edits it. A blank field means none.
- **Play or scrub a situation.** The outline marks who holds control and what was interrupted, and the words under the floor say what the robot would try next.
- **Script situations.** Add events on the timeline, such as a blocked aisle or a leaking battery, and drag their handles. "Set up" has the starting battery, place and length, and keeps what's typed however it's closed.
- **Say what a situation expects.** The open card adds, edits and removes expectations, and every card gives their verdicts. Their form, and a sweep's, changes nothing until it's saved.
- **Sweep it** over a range of starting batteries, or of one event's starts. Choose a value on the card's strip to see that variant.
- **Read the report.** It has each situation's first changed decision, rapid switching between goals and inside one, the actions never reached, and those that are tried but never get to work. Pin the earlier outline to compare several edits with it.

An event's times change only when one of its two handles is dragged sideways, or moved by the keys. A press elsewhere on its row does nothing, and a swipe up or down only scrolls. A drag begins once it has gone more than 2 pixels with a mouse, or 10 with a finger.

K plays and pauses, the comma and the period step, and "?" opens Help, except in a field, an open menu or a dialog. In the outline, any other character goes to the next line that begins with it.

A click on a button, or anywhere in the report, that ends typing in a line's field or Set up keeps the entry, and then does what it would have done after Enter. If the entry takes away what was pressed, the click does nothing. A note of switching counts as taken away if its spell no longer starts at that second, and so does an event if the entry opens another situation.

Your work is kept in the browser, and can be downloaded as a file and opened again. Undo and the earlier outline last until the page is reloaded, and Undo is cleared if another tab makes a change. A change that would overwrite another tab's is refused, unless the two are within a few milliseconds. If what's saved can't be read, the page says so, shows the sample, and offers the saved text as a file.

If a save fails, the page says so and editing goes on, and the next save that works has all of the changes. But if another tab has saved in between, that tab's work is kept. This one then says, at each edit, that its own changes can't be saved, and offers them as a file. Reloading it, or undoing those changes, shows the other tab's work.

Reset and Open ask before they replace a workspace that differs both from the sample and from what would replace it. Cancel or Escape changes nothing. A line that was moved and moved back is no difference.

These limits are accepted:

- A browser that's killed may lose its last minute of work.
- An entry that's still being typed is lost on a reload.
- The reason for a change may mismatch lines that came from another file or tab.
- Undo keeps 200 steps.
- A time limit is in seconds, whatever unit is typed.
- The words under the floor can promise a retry that starts just as its limit is due.
- An action that finishes just as the situation ends is "Still going", and its tote isn't counted.
- A double click on an event's × removes two events, since the next row moves under the pointer.
- Under a recheck, the reason that an action is never reached can disagree with the record. It may say that the lines before it never all succeed, when they do and the recheck takes its turn away.
- Much of the timeline is invisible in forced (high-contrast) colors.
- Names are cut short from about ten levels deep in the outline.
- A tab that runs an older page, from before there were time limits, erases them when it saves. Reloading old tabs avoids that.

## The rules that it keeps

The brief gives three.

1. The same outline and situation always produce the same record of actions.
2. An interrupted action is stopped before another takes over its motor.
3. A fallback tries a later child only when every earlier one has failed.

Expectations and sweeps add three.

4. An expectation is shown as broken just when the replay breaks it.
5. Each value of a sweep gets the verdict that it would get if the situation were set up that way by hand. A result for an outline or script that has since changed is never shown as current.
6. Expectations and sweeps never change a record of actions.

Time limits add two.

7. A branch never holds control for longer than its limit at a stretch.
8. A limit that never runs out changes no record.

Two more are about the page.

9. Your saved work changes only by an edit that you make, and a tab whose save failed never erases another's.
10. A sweep's value is never shown as holding, nor an action marked as never reached, when that variant's replay says otherwise.

The brief leaves these open, so they were decided here.

- Time goes in whole seconds. The top lines are the **goals**, which form a fallback that starts from the top every second.
- Any other branch carries on with the child that was running, unless it's set to **recheck**. So in a fallback that doesn't recheck, the earlier children failed since the fallback took control, and perhaps not in this second. A branch that's interrupted starts afresh.
- A line is **interrupted** if it loses control with more to do, even between two of its actions, other than by a time limit. The record has only the actions that were working.
- A **retry** is a sequence that starts again a second after it fails, until its tries are used up. An empty sequence or retry succeeds, and an empty fallback fails.
- When a goal succeeds, no later goal is tried in that second, so the robot rests for it.
- One action works at a time, on the wheels, the lift or the siren. An interrupted drive takes one second to stop, and the lift takes two. An action on another motor can start meanwhile.
- A **decision** is to start an action, to continue one, or to do nothing. Two lines with the very same action make the same decision, even in different goals.
- An action is **reached** if it's tried in some situation, even if it fails at once. If it's reached but is on no situation's record, it **never gets to work**. So every action is in just one of three states: on some record, never reached, or never getting to work.
- Switching is **rapid** when the goal in control changes four times within fifteen seconds.
- A **switch inside a goal** is a second at which the record has an action interrupted while its goal still holds control. Failures, retries and running out of time aren't switches. Four in one goal, with at most fifteen seconds from first to last, are rapid too. They're counted apart from switches between goals, and spells that share a switch are one.
- A **leak** takes an extra 1% a second, whatever the robot is doing.
- An outline has up to 100 lines. There are up to 12 situations, each with up to 12 events and 20 to 240 seconds.

### Time limits

Any branch can have a limit of 1 to 120 s. New branches, the sample and older work have none.

- Its clock starts when it takes control, and again whenever it starts afresh. Rechecking and a retry's next try don't restart it, and it runs while an action waits for its motor. Nested branches each have their own.
- In the second that it's due, the branch is tried as usual, and if it succeeds or fails, that stands. If it would go on, it's **out of time** and fails, whatever children or tries it has left. Its parent goes on in that second. If it's interrupted in that second, it isn't tried, and so isn't out of time.
- Nothing in it works in that second, though what was tried counts as reached. The action that was working gets no credit, and is recorded as "Out of time", even if a recheck inside the branch would have dropped it just then.
- By rule 2, that action's motor takes as long to stop as after an interruption. So the parent's next action is chosen at once, and waits if it needs that motor.
- The outline marks the branch as out of time, and the lines in it that had more to do as **cut short**. The words under the floor name it. Before then, what they say comes next allows for the limit, except for a retry that would start just as it's due.
- The reason for a first change names a branch that's out of time in just one of the two outlines. That may have been at an earlier second, if the two have been at different points ever since.

### Expectations

A situation has up to six. Work that was saved before there were any opens with none.

| Expectation | It's broken at |
|-|-|
| Delivers at least N (1–20) | the last second, if the card counts fewer |
| Battery stays above N% (0–99) | the first second that shows N% or less |
| Never drives near a person | the first close call |
| ACTION within N s of TROUBLE (0–60), for any action but a drive | the first missed deadline |

- Each time the trouble begins, the action has to work in that second or one of the next N, on any line and with any length. Waiting for a motor isn't working. Events that overlap or touch begin once, and one with no length never begins.
- An unanswered wait whose deadline is past the last second isn't judged. With nothing judged, the verdict is "Not tested", which isn't broken.
- "Newly broken" and "Mended" compare with the earlier outline, pinned or not. Both outlines are judged by the present expectations.

### Sweeps

- A situation has at most one, over up to 101 consecutive values of its starting battery or of one event's start. A range is refused if it's backward or oversized, or goes beyond 100% or the situation's end.
- The swept event keeps its length, cut off at the situation's end. If the situation is shortened later, the sweep keeps its range, and an event that starts past the end doesn't happen. Removing that event removes the sweep, and removing another doesn't disturb it.
- A value breaks if any expectation is broken there. A sweep that breaks counts its situation, once, under "Expectations broken". The other counts and lists ignore sweeps.
- A value is **not tested** if every expectation is "Not tested" there, and otherwise it **holds** if none is broken. Values that aren't tested are low gray bars, and have a line of their own. The card says how many hold only if some do and none breaks.
- Sweeps rerun after every edit, which doesn't wait for them. Until one is finished it says "Checking…", and isn't counted. A result waits while a button or the report is being pressed, so that nothing moves under the pointer.
- A **variant** is the situation at one value. It opens at its earliest broken second, or else 0:00. It isn't saved, and its script can't be edited. The stage and the outline show the variant, and the report goes on showing the saved situations. So an action that the variant tries at any second has its ordinary marks in the outline, even while the report lists it as never reached.
- A variant stays open through edits of the outline. Back leaves it, and so does choosing a situation, any change to the situations, or a change in another tab. "Keep as a situation" adds it, if there's room, with the expectations and no sweep.

### After an edit of the outline

- The page goes to the open situation's first change. If the edit, or its Undo or Redo, changed decisions only in other situations, it opens the first of those at its change, unless a variant is open. That goes by what this one edit changed, even while an older outline is pinned.
- A report that's beside the floor shows both its headline and the open card. Of a card that's too tall, it shows the top. It keeps that card in view as sweeps finish, until you scroll or use the report.
- A line with a "before" or "now" badge wraps, so that none of its words are cut off.

## What's proved

These hold for every outline and situation, unless a replay panics or never ends. They're about the rules, and not the page around them. So it's only tested that what you type, save or open reaches the rules unchanged, that the page replays and compares the right outlines and situations, and that it shows the answers rightly. That last part includes all marks, words, reasons and counts.

- **The record is true** (account.stet, replay.stet). The robot starts as its situation says, and meets just the scripted troubles. An action is recorded for just the seconds in which it worked, and the robot spends no other second on it. A tote changes hands just when its pick-up or put-down succeeds.
- **How an action ends** (account.stet). It's recorded as succeeded if it was done, as failed if it couldn't go on, and as unfinished if the situation ended first. If it lost control, it's out of time if a branch ran out in that second, and otherwise interrupted. That the action was inside that branch is only tested.
- **Motors** (record.stet, harms.stet). One action works at a time, and none takes a motor that's still stopping. After an action is interrupted or out of time, stopping takes a second for a drive, and two for a pick-up or put-down. A chosen action waits for nothing else. Driving, charging and holding still use the wheels, picking up and putting down use the lift, and the rest use the siren.
- **Fallbacks** (decide.stet, choosing.stet, harms.stet). A fallback tries a child only when every earlier one has failed, and in that same second if it rechecks. It fails just when all of them have, or it's out of time. No failure is made up: a condition didn't hold, an action couldn't start or go on, or a branch had had all its time.
- **Other branches** (decide.stet, outline.stet). A sequence tries a child only when every earlier one has succeeded, and succeeds just when all of them have. A retry starts again a second after it fails, until its tries or its time are used up. A branch that doesn't recheck carries on with the child that was running, and one that was interrupted starts afresh. Lines are tried in the outline's order, and the goals are a fallback that rechecks.
- **The chosen action** (choosing.stet). The robot chooses just the action that these rules give control to, and never one in a branch that's out of time.
- **Time limits** (decide.stet, timing.stet, unused_limits.stet). A branch never holds control for more seconds in a row than its limit. It's out of time just when it has held control for all of its limit and would go on, and then it fails. Taking off limits that never ran out in a situation leaves that record just as it was.
- **The robot** (robot.stet, harms.stet). Each condition reads just its own sensor, and an action fails or is done just for the reasons that are listed in robot.stet. The robot moves a tile at a time, and only during a drive that's on record. It never moves with a flat battery or through a barrier. It gains charge only by charging, and a leak takes an extra 1% a second, within the battery's 0 to 100%. That its routes keep to the floor and arrive, and how fast its actions drain and fill the battery, are only tested.
- **The first change** (compare.stet, trial.stet). The second that's reported is the first at which the two outlines' decisions differ, and the decisions that are reported are theirs. If none is reported, they choose the same action at every second. It's only tested that starting an action again is told apart from continuing it, and that equal decisions mean equal behavior.
- **Actions never reached** (findings.stet, trial.stet). An action is listed as never reached just when no situation tries it, and as never getting to work just when it's tried but on no record. Every action on a record was tried. That these two lists look at every line of the outline, in its order, is only tested.
- **Goals** (findings.stet, trial.stet). The times that are found for a goal are just the seconds in which it held control. Finding rapid switching, of either kind, is only tested.
- **Verdicts** (expectation.stet, trial.stet). An expectation is judged broken just when the replay breaks it, and at the first second that it does. It's "Not tested" just when no wait was judged. "Delivers at least N" goes by the totes delivered at the last second, and that the card counts the same is only tested.
- **Sweeps** (sweep.stet, survey.stet). A variant differs from its situation only in the swept battery or event, and in having no sweep. That event keeps its length up to the situation's end. A finished sweep lists just the values whose variants break an expectation, and as newly breaking just those that didn't with the earlier outline. It lists as holding just those that test some expectation and break none, and as not tested just those that test none. A result for another outline or script is never used in its place. That a sweep does finish is only tested.
- **Setting up a sweep** (sweep.stet). A range is accepted just when it's forward, within bounds and of at most 101 values. Removing an event removes its own sweep, and any other stays with what it swept.
- **Watching changes nothing** (harms.stet). A replay is the same with or without a situation's expectations and sweep.
- **Edits** (situation.stet, outline.stet). Dragging one end of an event leaves the other as it was, even beyond the situation's end. A new line never shares an id with another in the outline, so a comparison can tell them apart. That the same goes for lines that you've deleted is only tested.
- **Reset and Open** (app.stet). They replace the workspace only after a yes, or after finding that none of your work would be lost. That finding is only tested, and the proof rests on Stet's experimental model of a page.

The first rule is checked by the compiler: `replay` and `Trial.new` are declared `uses nothing`, so they can't read a clock, a random number or storage.

These are checked at run time: that the outline is a tree, on every edit and every load, and that a workspace keeps to its limits.

## What's only tested

- Replays are compared with a second interpreter that works in another way: what's chosen and what works in each second, how each action ends, which branches are out of time, the actions that are never reached or never work, rapid switching of both kinds, the tallies and the verdicts. The outlines and situations are generated, up to 100 lines, 12 events and 240 seconds. The two share the floor and the robot's physics, which have example tests.
- Generated sweeps are compared with situations that are set up by hand. A page test makes two quick moves with twelve of the largest sweeps, and compares all that the cards show afterward with a reload. Page tests run a worker's job on the page's own thread, so the real worker, and going on without one when its script can't be loaded, were tried only by hand.
- An interruption, and a drive that meets a barrier, are each tried at every second that they can happen in, against answers worked out by hand.
- Which lines are marked as interrupted or cut short, and whether an interruption is why an action isn't reached, are compared with running each dropped branch on. What's said to come after an action is done, or reaches a limit, is compared with what does.
- When one limit of a generated outline is set, changed or cleared, the reason for any first change has to name that branch as out of time.
- Adding, moving, rewriting and removing lines have example tests, and generated edits must leave every line in the tree once.
- Page tests read back the outline, floor, timeline, record, report and variants, and try what's in view after an edit, dragging, undo, files, two tabs, full or damaged storage, the end of the longest situation, and the largest workspace.
- Drawn presses and strokes on an event's row, by a mouse and by a finger, have to move an end just as far as its handle is dragged sideways. Touch is emulated, and no real phone has been tried.
- Three tabs take drawn turns while saves fail, and none may erase another's work. A really full storage was tried only by hand.
- A variant's marks are compared with those of the situation that it's kept as, in generated outlines.
- The keys that step are tried at each control that Tab reaches, from the toolbar to the last card.
- A click that ends typing is compared with the same click after Enter: from each typed field to a card, and from a line's field or Set up to most kinds of control in the report. Some are tried in narrow windows and with a finger.

Run `stet prove --thorough` and `stet test --thorough --scripts`. The page tests need Chromium.

## The code

In site/src, rules/ has no vars or views, state/ has the vars, and views/ draws them. A good place to start is rules/replay.stet. There, account.stet, harms.stet, timing.stet and unused_limits.stet have only claims and their proofs.

The page uses Stet's look, tree view, data table, diff view, undo, range slider, file button, icons, menus, tabs, dialog, toasts, tooltips and shortcuts. These parts were left:

- extra/sortable, since the tree view moves the outline's lines, and the order of situations means nothing.
- extra/panes, since the three columns have to become one scrolling page on a small screen.
- extra/zoomable, since the whole floor always fits.
- extra/code_view, since the outline isn't edited as text.
- widgets/combobox, since no list has more than thirteen choices.
- widgets/range_slider for a sweep's range, since its ends are exact numbers that are quicker to type. On an event's row it draws the handles and takes the keys, but not the pointer, since it jumps to any press.
