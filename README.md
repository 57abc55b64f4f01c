# Macro Trimmer

A timeline for recorded keys and pointer movements. Record a chore in the page's practice form, cut
the fumbles, loop a range, and get a brisk event list that leaves no key held and gives no click a
new meaning. It runs in the browser, with no server. It's written in Stet, whose pages are
experimental.

    stet run --watch    # serves it at http://127.0.0.1:8080, and needs Node 22.15 or later
    stet prove --thorough && stet test --thorough --scripts    # the page's tests need Chromium
    stet release        # writes the site to site/dist

## Using it

1. The page opens on a messy sample. Press **Record your own**, use the form, and press Esc.
2. Key holds, clicks and drags appear as clips in **Your edit**. Drag along the ruler to see the
   form's text, selection and focus at any moment.
3. Click a clip or drag across a range. Then **Cut** it, **Keep only this**, or **Loop** it. The
   line over the timeline says what a cut would do to any hold that it crosses, and whether the
   selection parts a double or triple click.
4. The **Tidied** strip follows by itself, without the idle time or the actions that left no trace.
   **Keep** or **Pin** keeps an action that matters outside the form, such as Ctrl+S, and the form
   as it was at that press. **Aim clicks at the middle** moves clicks away from the buttons' edges.
5. Under the timeline are the tidied events, to copy or download as JSON, and the final form beside
   the original's.

`?` lists the shortcuts. Your latest recording and its edit are kept in the browser, even while the
sample is open. The undo history and the settings last until a reload. A recording is only saved
once it stops, so the browser asks before you leave one that's under way. If a save fails, a
warning says so until one succeeds, and Download still works.

A recording stops by itself at its limit, when you may still be typing. The page then says so, and
keys do nothing in it until you press Esc, or click or tap outside the practice form. That Esc does
nothing else, and that click does what it usually does. Scrolling or a right click doesn't count,
and the browser's own keys, such as reload, still work.

## Looping with values

**Loop with values** plays the selection once for each row of a list. On the sample, select 0 s to
11.5 s and paste this:

    Name,Email
    Al Ng,al@x
    Cy Wu,cy@x

The dialog shows Al Ng with 3 seats and Cy Wu with 5. It warns that Seats differs, since each turn
starts with the form that the last one left. For twenty numbered accounts, use the lone row
`QA {n},qa{n}@x`, and the dialog asks how many turns.

- The heading is Name, Email or both, in any order and case, and 1 to 50 rows follow. Cells are
  split at tabs if the heading has one, and otherwise at commas, with no quoting. With one column,
  the whole line is the cell. Blank lines, and spaces around a cell, are dropped.
- In each turn your typing in the listed boxes goes, pinned or not: characters, Backspace, Delete,
  cuts and pastes. So do hovering, and modifiers that were held only for that typing. Where the
  typing began, the turn presses Ctrl+A and types the value, or Backspace for an empty one, with
  30 ms between events. The result is ordinary clips, and one Undo takes it back.
- The dialog refuses for the first of these: a heading that's unknown, repeated or names a box that
  the selection doesn't type in; no rows or too many; a row with the wrong number of cells, a
  control character or a value of over 28 characters; a macro that would pass its limits; a turn
  that would add the wrong number of accounts, or have the wrong value in a box.

## Aiming clicks

**Aim clicks at the middle** is the third switch for tidying. It starts off, and works whichever way
the other two are set. While it's on, a click on one of the form's buttons goes to that button's
middle in the tidied macro:

| Button | Middle |
|-|-|
| Fewer seats | 116, 132 |
| More seats | 196, 132 |
| Admin | 150, 232 |
| Add account | 335, 232 |

- A click here is a press and its release on the same button, pinned or not, however far the pointer
  wandered between them. The press, the release and the moves between them all go to the middle.
  Hovering, a press that's released off its button, and anything in the boxes, on the slider or on
  the background stay where they were.
- Your edit keeps the recorded places, and there's nothing to undo. The list of what the tidying did
  counts the tidied macro's clicks that had an event moved.
- Two quick clicks on different spots of a button would make a double click at its middle. So a
  pause is put in, as for an edit, and the second comes 550 ms after the first. That's so even if
  idle time isn't being removed, and such pauses can take the tidied macro past ten minutes.
- A double click stays one. If one of its presses can't be aimed, because it missed the button or
  slid off, and aiming the other would part the two, then both stay where they were. The same goes
  for a longer run of clicks. The list of what the tidying did doesn't mention these.

## The rules

In these rules, a double click is two presses in a row within 500 ms and 4 of the form's pixels. A
desktop may be more lenient, and only tightening allows for that. An edit, the cleanup or aiming can
still leave two clicks that such a desktop would join.

**Every press has exactly one release, wherever you cut and however the recording is interrupted.**
This is proved of every macro that the page can make, whether by recording, cutting, looping,
tidying or loading: each key's presses and releases take turns, as do the button's, a key only
repeats while it's down, and nothing is down at the end ([macro.stet](site/src/rules/macro.stet)).
The same is proved of the event list, going by the names that it gives the keys
([listing.stet](site/src/rules/listing.stet)). Writing that list as JSON text, and its places,
characters, modifiers and click counts, are only tested.

**The downloaded list, played into the practice form, ends with the form that the page showed for
it.** It's proved of every macro that a drag in a box or on the slider is released where it has got
to, and has no move to where it already is ([macro.stet](site/src/rules/macro.stet)). A saved edit
is mended that way as it opens. The rule as a whole is only tested, by playing the lists of
generated edits into the recorder, and the sample's into the page.

**No key changes a recording that stopped by itself, until you choose to go on.** This is only
tested, with every shortcut and named key.

**A press never acts or drags once its button is known to be up.** A press is interrupted if the
recording stops, the window loses the focus, a touch is canceled, or the pointer is seen with the
left button up. That last covers a release that goes unreported, and one that's made while the right
button is down. Add account, Admin, More seats or Fewer seats then doesn't act. The press moves the
focus and is released just off the button, so it shows as a drag. An interrupted drag in a box, on
the slider or on the timeline stays where it had got to. This is only tested, in part by a script
that gives Chromium the mouse's raw input ([mouse.mjs](test/mouse.mjs)).

**An edit keeps the presses that it should, and makes no new double click.** It's proved that a cut
leaves just the presses outside the range, that "Keep only this" leaves just those inside it, and
that a loop plays those inside it as many times as you asked. They stay in order, and each keeps its
key or place, its modifiers and its pin. Cutting one clip leaves all the other presses, and cutting
a Shift clip, say, takes only that Shift off them. After any of these, two clicks make a double
click only if the same two did before ([edits.stet](site/src/rules/edits.stet),
[presses.stet](site/src/rules/presses.stet)). These are only tested, on generated recordings and
examples:

- Which events a selected clip stands for, when you keep it or loop it.
- The times, and which repeats, moves and releases are left. A hold whose release is cut is released
  at the cut. A key or a click whose press is cut goes altogether, but a modifier is pressed at the
  cut, with its pin, and what's left of a drag's moves is made with the button up.
- A click on one of the form's buttons does what it did, even if its release is cut. It's released
  at its recorded place and with its recorded modifiers, so one that slid off still does nothing.
- A pause is put in where two clicks would have joined, and nowhere else. So a double click stays
  one, unless you cut half of it, or loop a range that begins or ends between its presses. The line
  over the timeline warns of that: of a range that has only some of its presses, and of one that
  lies between them and has a press in it. For a selected clip it looks only at that clip's own
  press, so it doesn't warn of a Shift clip that covers half of a double click, or of any key's
  clip between the two presses.

**Each turn of a loop with values adds as many accounts as the selection did, and each has its row's
values.** The turn also ends with those values in the listed boxes. This is checked each time, by
replaying the new macro, and the loop is refused if it isn't so. It's proved that the check is right
([turn_check.stet](site/src/rules/turn_check.stet)), and that no loop is offered unless it has passed and is
within the limits ([value_loop.stet](site/src/rules/value_loop.stet)). That's about your edit. The
cleanup keeps the accounts, but can drop a turn that adds none and has nothing pinned. These are
only tested: reading the list, that a good list is accepted, where one turn ends and the next
begins, which turn a click counts for, the refusals' order and words, how many turns would fit, and
the warning.

**A loop with values keeps your presses, apart from the typing that it replaces, and makes no new
double click.** They keep their order, their modifiers and their pins. This is proved of each of its
two steps. The first takes out the selected typing in the listed boxes, and changes no click's time
([template.stet](site/src/rules/template.stet)). The second plays what's left of the selection once
for each turn, and adds only Ctrl+A and each value's keys, with none of your modifiers
([turns.stet](site/src/rules/turns.stet), [retype.stet](site/src/rules/retype.stet)). These are
only tested: that the two steps fit together, which keys count as typing, where each value is typed,
the times, and which repeats and moves are left.

**Tightening never turns two clicks into a double click, or changes which modifiers apply.** This is
proved for every macro and pace, and so is that a double click stays one. It's also proved that no
event comes later than it did, and that between events only a click waits longer than the pace
([tighten.stet](site/src/rules/tighten.stet), [promises.stet](site/src/rules/promises.stet)).

**Tightening keeps two separate clicks at least 550 ms apart if they're within 16 pixels.** If they
were already closer in time, it brings them no closer. This is proved of any two clicks in a row,
with the pixels counted both across and down
([promises.stet](site/src/rules/promises.stet)). That other clicks don't wait is only tested.

**An automatic cleanup is kept only if the form is identical at every pinned press, and at the
end.** Identical covers the fields, the accounts, the focus, the selection and the form's clipboard.
Each removal is checked by replaying the macro without it, and it's proved that none escapes that
check ([cleaned.stet](site/src/rules/cleaned.stet)). So the tidied macro has:

- The same form as your edit, just before each pinned press and at the end.
- Every pinned clip, whole.
- Only your edit's events, in their order and none twice. Each has the modifiers and the click count
  that it had, and its recorded place unless aiming is on.

The search for removals is only tested, and can miss some, such as a typo that's mended more than 60
clips later, or a few needless repeats of a held key. That it takes a clip whole or not at all is
only tested too. It's proved to make a limited number of sweeps, but not to be quick.

**Aiming never changes the form, or what a click means.** It's proved that the form is the same
after every event, and so at each pinned press and at the end. Each event keeps its key, its
modifiers and its pin, and two clicks make a double click just if they did before. It's also proved
that an event only moves if it's in a click on a button, and then to that button's middle, and that
a click that's no part of a double click does go there ([aim.stet](site/src/rules/aim.stet)).
Aiming comes after the cleanup and before tightening, so tightening's rules go by the aimed places
and times. These are only tested:

- Where the buttons and their middles are, and which double clicks are aimed.
- The times, and the count of aimed clicks.
- That the switch turns aiming on, and that with it off the times are as they always were.

**The verdict is "Identical" just when the recording and the tidied macro end with the same form.**
It's proved that the comparison finds a difference if there is one, in any part of the form, and
otherwise finds none ([compare.stet](site/src/rules/compare.stet)). Which row it marks, and its
wording, are only tested.

It's also proved that pinning changes nothing but the pins, and that what's saved of an edit within
the limits gives back the same edit ([document.stet](site/src/rules/document.stet)). Its trip
through JSON and the browser's storage is only tested, and so is which recording is saved, how tabs
share it, and the warning that a save failed. Opening the sample never erases your recording: if
there's no room to set it aside, the sample is what goes unsaved. That's only tested too.

The proofs stop at the rules, and most say nothing of a call that panics or never ends. Cutting a
clip checks at run time that it's a clip of that macro. These are only tested:

- How the practice form behaves. The proofs above take its replay as given.
- How the browser's events are recorded, and that a macro stays within the limits.
- What an edit or a loop with values does with a modifier key's own presses and pins. Their proofs
  cover the other keys and the clicks, and which modifiers apply to those.
- That the page hands the rules the right macro and selection, and all that it shows.

The generated recordings are of two kinds ([helpers.tests](site/src/rules/helpers.tests)). One
crowds onto a few keys and spots. The other reaches every modifier, named key and part of the form,
and its clipboard.

## Decisions and limits

- The practice form is drawn by the page, and isn't made of the browser's own fields. That's what
  lets recording, scrubbing and the cleanup's check run the very same form. It has its own clipboard,
  takes no dead keys or input methods, and doesn't bring up a phone's keyboard.
- Keys that the form doesn't know, such as F2 or Insert, aren't recorded, and so can't be pinned.
  The page doesn't say when it leaves one out.
- A range that's wholly inside a hold gets no note over the timeline, though cutting it takes out
  the repeats or moves there.
- "Loop" repeats a range in the macro itself. "Play range" only replays it on the screen.
- "Loop with values" plays the same stretch as Loop would, so a selected Shift clip brings along
  what's typed during it. The list lasts until a reload.
- A click on Add account counts for the turn, or the selection, that has its press, wherever it's
  released.
- A modifier that's held only for the typing goes whole, even if it reaches outside the selection.
  One that's also held for something else is let go for the new keys, and then pressed again. Any
  other key that's still down is let go early only if the turn has to press it.
- The time that your typing took stays in your edit, as idle time. If the typing began between the
  presses of a double click, the new keys may part them.
- A line of only spaces or tabs is blank, even before the heading. A value's length is counted in
  code points, as the form's boxes count it.
- Keeping or looping one tap or click leaves the other presses out, and in their order, even if they
  overlap it or come in the same millisecond. It keeps the modifiers that apply to it. A modifier, a
  drag or a key that repeats brings along whatever is pressed during it.
- A desktop that allows a double click more than 500 ms or 16 pixels is beyond what the page
  promises.
- The moves of a drag whose press is cut may stay, as hovering.
- The page keeps one recording. A new one replaces the last, and after a reload Undo can't bring
  that back.
- A held key's repeats are events of their own, so tightening a hold never changes what it types.
- Letting go of Meta releases every other key, since a Mac doesn't report those releases. One that
  goes on repeating is pressed again.
- Cutting Shift changes the case of the letters a to z. Any other key types what it typed when it
  was recorded, since keyboard layouts differ.
- A macro can have 3,000 events and last ten minutes. Near that limit, tidying can take a few
  seconds after each edit, and its search stops after four sweeps. A smaller macro gets more. A
  recording stops some 20 events or a second short of the limit, so the very longest lists can't be
  played back into the form to their end.
- A browser that's killed can lose its last minute of saves, and a phone may not ask before a reload.
- All tabs show the same macro. A change in one is a step that the others can undo. A tab that
  couldn't save its macro keeps it, with the warning, until it next saves. That save may replace
  what another tab has saved since, with no warning.

## The code

- [site/src/rules](site/src/rules) has the rules and their claims, with no vars or views. The
  lemmas for the edits and for aiming are in its proofs folder.
- [site/src/state](site/src/state) has the page's state and what changes it.
- [site/src/views](site/src/views) draws it.
- [test](test) has Node scripts that drive the built page, for input that a page test can't give.

The page uses Stet's look, icons, data_table, code_view, undo, tabs, dialog, toasts, tooltips and
shortcuts. It leaves out these parts:

- extra/zoomable and extra/gestures scale both axes and take a drag for panning. Here only time is
  zoomed, and a drag selects.
- widgets/range_slider always has a range, on a track of its own. Here a range is optional, and is
  drawn over the clips.
- extra/data_table isn't used for the accounts in the dialog, which are a list, as beside the form.
- extra/diff_view compares lines or prose, and the final forms are compared part by part.
