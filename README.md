# Macro Trimmer

Macro Trimmer turns a messy recording of keys and pointer movements into a brisk, clean replay. You
record a chore in the page's practice form and cut your fumbles on a timeline. The page takes out
the waiting and the actions that left no trace, and gives you a list of events that leaves no key
held. It runs in the browser, with no server. It's written in Stet, whose pages are experimental.

## Running it

You need Stet and Node 22.15 or later, and the tests need Chromium.

    stet run --watch    # serves the page at http://127.0.0.1:8080
    stet prove --thorough && stet test --thorough --scripts    # runs the proofs and the tests
    stet release        # writes the site to site/dist

## Trimming a recording

The page opens on a sample that adds two accounts, with a stray "z" at the end of their email.

1. Find the strip called **Your edit**, where each key hold, click and drag is a clip. Drag along
   its ruler to see the form's text, selection and focus at any moment.
2. Click the "z" clip, just after 6 s, and press **Cut**.
3. The **Tidied** strip follows by itself. **Length** now reads "14.80 s → 4.26 s" and **Events**
   reads "122 → 72", which compare your edit with the tidied macro. **Final form** reads
   "3 changes", since Email and both accounts have lost the "z" that the original had.
4. Under the timeline are the tidied events, and the final form beside the original's. Press
   **Download**, or copy the JSON. It begins like this:

       [
         {"at":60,"type":"pointerdown","x":250,"y":36,"clicks":1},
         {"at":120,"type":"pointerup","x":250,"y":36},
         {"at":180,"type":"keydown","key":"Shift"},

To trim a chore of your own, press **Record your own**, use the form, and press Esc. Then click a
clip or drag across a range. Besides **Cut**, you can choose **Keep only this**, **Loop** or
[**Loop with values**](#looping-with-values). **Play range** only replays the selection on the
screen. **Pin**, or **Keep** beside a removal, saves an action that matters outside the form, such
as Ctrl+S, from the cleanup. Press `?` for the shortcuts.

## The rules, and which are proved

The page's three main promises are proved. Every press has exactly one release. Tightening never
makes a double click or changes which modifiers apply. A cleanup is kept only if the form ends up
identical. Each section below says what is **proved**, what is **only tested**, and which **limits**
are known.

Most proofs say nothing of a call that panics or never ends. How the practice form behaves is only
tested. So is all that the page shows, and that it hands the rules the right macro, selection and
settings. In these rules, a double click is two presses in a row within 500 ms and 4 of the form's
pixels.

### The macro and its list

**Proved**

- Every press has exactly one release, in any macro that the page can record, edit, tidy or load.
  The presses and releases of each key and of the button take turns, a key only repeats while it's
  down, and nothing is down at the end ([macro.stet](site/src/rules/macro.stet)). The same holds of
  the event list, going by its names for the keys ([listing.stet](site/src/rules/listing.stet)).
- A drag in a box or on the slider is released where it has got to, and has no move to where it
  already is. A saved edit is mended that way as it opens.
- The verdict is "Identical" just when the recording and the tidied macro end with the same form
  ([compare.stet](site/src/rules/compare.stet)). The form means its fields, accounts, focus,
  selection and clipboard.

**Only tested**

- The downloaded list, played into the practice form, ends with the form that the page showed.
- The list is written as JSON, with each event's place, character, modifiers and click count.
- The comparison marks the rows that differ, and says how.
- A macro has at most 3,000 events, and lasts at most ten minutes.

### Recording

**Only tested**

- Recording, scrubbing and the cleanup all run the same practice form. That's why the page draws it,
  in place of using the browser's fields. It has its own clipboard.
- A held key's repeats are events of their own, so tightening a hold never changes what it types.
- Letting go of Meta releases every other key, since a Mac doesn't report those releases. One that
  goes on repeating is pressed again.
- A press never acts or drags once its button is known to be up. It's interrupted if the recording
  stops, the window loses the focus, a touch is canceled, or the pointer is seen with the left
  button up, as after a release that's unreported or made with the right button down. If it's on one
  of the form's buttons, that takes the focus but doesn't act, and the press is released just off it
  and shows as a drag. A drag in a box, on the slider or on the timeline stays where it had got to.
- A recording stops by itself at the limit, when you may still be typing. The page says so, and no
  key does anything in it until you press Esc, or click or tap outside the practice form. That Esc
  does nothing else, and that click does what it usually does. Scrolling or a right click doesn't
  count, and the browser's own keys, such as reload, still work.

**Limits**

- That stop comes some 20 events or a second short of the limit, so the very longest lists can't be
  played back into the form to their end.
- The form takes no dead keys or input methods, and doesn't bring up a phone's keyboard.
- Keys that the form doesn't know, such as F2 or Insert, aren't recorded and so can't be pinned. The
  page doesn't say when it leaves one out.

### Editing

**Proved** ([edits.stet](site/src/rules/edits.stet), [pins.stet](site/src/rules/pins.stet))

- Cut leaves just the presses outside the range, Keep only this leaves just those inside it, and
  Loop plays those inside it as many times as you asked. They stay in order, and each keeps its key
  or place, its modifiers and its pin. This is about clicks, and keys other than the modifiers.
- Cutting one clip leaves all the other presses, and cutting a Shift clip, say, takes only that
  Shift off them. That the clip is one of this macro's is checked on every call.
- After any of these, two clicks make a double click only if the same two did before.
- Pinning changes nothing but the pins.

**Only tested**

- A hold whose release is cut is released at the cut. A key or a click whose press is cut goes
  altogether, though a drag's moves may stay, as hovering. A modifier whose press is cut is pressed
  at the cut, with its pin. The times, and which repeats and moves are left, match a plain model.
- A click on one of the form's buttons does what it did, even if its release is cut. It's released
  at its recorded place and with its recorded modifiers, so one that slid off still does nothing.
- Cutting Shift changes the case of the letters a to z. Any other key types what it typed when it
  was recorded, since keyboard layouts differ.
- Keeping or looping one tap or click takes just that and the modifiers that apply to it. The other
  presses are left out, and in their order, even if they overlap it or come in the same millisecond.
  A modifier, a drag or a key that repeats brings along whatever is pressed during it.
- A pause is put in where two clicks would have joined, and nowhere else. So a double click stays
  one, unless you cut half of it, or loop a range that begins or ends between its presses.
- The line over the timeline says what a cut would do to each hold that it crosses. It also warns of
  a selection that has only some presses of a double or triple click, and of a range that lies
  between them and has a press in it.

**Limits**

- For a selected clip, that warning looks only at the clip's own press. So there's none for a key's
  clip between a double click's presses, or for a Shift clip that covers half of one.
- A range that's wholly inside a hold gets no note, though cutting it takes out the repeats or moves
  there.

### Looping with values

**Loop with values** plays the same stretch as Loop would, once for each row of a list. On the
sample, select 0 s to 11.5 s and paste this:

    Name,Email
    Al Ng,al@x
    Cy Wu,cy@x

The dialog shows Al Ng with 3 seats and Cy Wu with 5. It warns that Seats differs, since each turn
starts with the form that the last one left. For twenty numbered accounts, use the lone row
`QA {n},qa{n}@x`, and the dialog asks how many turns. The result is ordinary clips, and one Undo
takes it back.

**Proved**

- In your edit, each turn adds as many accounts as the selection did. Each has its row's values, and
  so have the listed boxes as the turn ends. This is checked on every loop by replaying it. The
  proofs are that the check is right ([turn_check.stet](site/src/rules/turn_check.stet)), and that a
  loop is only offered if it has passed and is within the limits
  ([value_loop.stet](site/src/rules/value_loop.stet)).
- Apart from the typing that's replaced, your presses keep their order, their modifiers and their
  pins, and no new double click is made. This is proved of each of two steps. The first takes out
  the selected typing in the listed boxes, and changes no click's time
  ([template.stet](site/src/rules/template.stet)). The second plays what's left once for each turn,
  and adds only Ctrl+A and each value's keys, with none of your modifiers
  ([turns.stet](site/src/rules/turns.stet)).

**Only tested**

- The two steps fit together, and a good list is accepted. The proofs also leave out where each turn
  ends, a modifier's own presses and pins, the times, and which repeats and moves are left.
- The heading is Name, Email or both, in any order and case, and 1 to 50 rows follow. Cells are
  split at tabs if the heading has one, and otherwise at commas, with no quoting. With one column,
  the whole line is the cell. Spaces around a cell are dropped, and so is any line of only spaces or
  tabs, even before the heading.
- Your typing in the listed boxes goes: characters, Backspace, Delete, cuts and pastes. The time
  that it took stays, as idle time, and hovering goes. Where the typing began, the turn presses
  Ctrl+A and types the value, or Backspace for an empty one, with 30 ms between events.
- A modifier that's held only for that typing goes whole, even if it reaches outside the selection.
  One that's also held for something else is let go for the new keys, and then pressed again. Any
  other key that's down is let go early only if the turn has to press it.
- A click on Add account counts for the turn, or the selection, that has its press, wherever it's
  released.
- The dialog warns of any unlisted part that differs between the accounts.
- The dialog refuses for the first of these faults, and says what it is:
  1. The heading is unknown or repeated, or names a box that the selection doesn't type in.
  2. There are no rows, or too many.
  3. A row has the wrong number of cells, a control character, or a value of over 28 characters.
     Those are counted in code points, as the form's boxes count them.
  4. The macro would pass its limits. The dialog then says how many turns would fit.
  5. A turn would add the wrong number of accounts, or have the wrong value in a box.

**Limits**

The dialog warns of none of these.

- Typing goes even if it's pinned, as a cut or a paste may be.
- If the typing began between the presses of a double click, the new keys may part them.
- The cleanup keeps the accounts, but can drop a turn that adds none and has nothing pinned.

### Tidying

Tidying has three steps, each with a switch of its own that works whichever way the others are set.
The cleanup comes first, then aiming, and then tightening, which goes by the aimed places and times.

#### The cleanup: Remove actions that left no trace

**Proved** ([cleaned.stet](site/src/rules/cleaned.stet))

- Each removal is checked by replaying the macro without it, and none escapes that check. So the
  tidied macro has the same form as your edit, just before each pinned press and at the end.
- It has every pinned clip, whole.
- It has only your edit's events, in their order and none twice. Each has the modifiers and the
  click count that it had, and its recorded place unless aiming is on.
- The search for removals makes a limited number of sweeps.

**Only tested**

- The search finds what left no trace, and takes a clip whole or not at all.

**Limits**

- The search can miss some removals, such as a typo that's mended more than 60 clips later, or a few
  needless repeats of a held key.
- Near the limit of events, tidying can take a few seconds after each edit, and the search stops
  after four sweeps. A smaller macro gets more.

#### Aiming: Aim clicks at the middle

This switch starts off. Here a click is a press and its release on the same one of the form's
buttons, pinned or not, however far the pointer wandered between them.

**Proved** ([aim.stet](site/src/rules/aim.stet))

- A click's press, its release and the moves between them all go to that button's middle, if the
  click is no part of a double click.
- An event only moves if it's in a click, and then only to that middle. So hovering, a press that's
  released off its button, and anything in the boxes, on the slider or on the background all stay.
- The form is the same after every event. Each event keeps its key, its modifiers and its pin, and
  two clicks make a double click just if they did before.

**Only tested**

- The middles are (116, 132) for Fewer seats, (196, 132) for More seats, (150, 232) for Admin and
  (335, 232) for Add account.
- Only the tidied macro is aimed, so there's nothing to undo. The list of what the tidying did
  counts its clicks that had an event moved.
- Two quick clicks that would join at the middle get a pause, so that the second comes 550 ms after
  the first. That's so even if idle time isn't being removed, and such pauses can take the tidied
  macro past ten minutes.
- A double click, or a longer run of clicks, is aimed too. But if one press missed the button or
  slid off, and aiming another would part the two, both stay where they were.

**Limits**

- The list of what the tidying did doesn't mention those clicks, even one on a button's very edge.

#### Tightening: Remove idle time

**Proved** at every pace ([tighten.stet](site/src/rules/tighten.stet),
[promises.stet](site/src/rules/promises.stet))

- Two clicks never become a double click, a double click stays one, and the same modifiers apply.
- No event comes later than it did, and between events only a click waits longer than the pace.
- Two separate clicks in a row stay at least 550 ms apart if they're within 16 pixels, both across
  and down. If they were already closer in time, they're brought no closer. This allows for a
  desktop that's more lenient than the form.

**Only tested**

- Other clicks don't wait.

**Limits**

- An edit, the cleanup or aiming can still leave two clicks that a lenient desktop would join.
  Nothing allows for one that joins clicks more than 500 ms or 16 pixels apart.

### Saving

**Proved** ([document.stet](site/src/rules/document.stet))

- What's saved of an edit within the limits gives back the same edit.

**Only tested**

- Your latest recording and its edit are kept in the browser's storage, as JSON. The undo history,
  the settings and the list of values last until a reload.
- Opening the sample never erases your recording. If there's no room to set that aside, the sample
  is what goes unsaved.
- A recording is only saved once it stops, so the browser asks before you leave one that's under
  way.
- If a save fails, a warning says so until one succeeds, and Download still works.
- All tabs show the same macro, and a change in one is a step that the others can undo. But a tab
  that couldn't save its macro keeps it, with the warning, until it next saves.

**Limits**

- Such a tab's next save may replace what another tab has saved since, with no warning.
- The page keeps one recording. Any new one replaces it, even a single stray key, and after a reload
  Undo can't bring it back.
- A browser that's killed can lose its last minute of saves, and a phone may not ask before a
  reload.

## The code

- [site/src/rules](site/src/rules) has the rules and their claims, with no vars or views. A module's
  lemmas are in the file of the same name in [proofs](site/src/rules/proofs). A `proof fn` outside
  that folder states one of the proved rules above.
- [site/src/state](site/src/state) has the page's state and what changes it, and
  [site/src/views](site/src/views) draws it.
- The page tests share [pages.tests](site/src/pages.tests), and the rules' tests share
  [helpers.tests](site/src/rules/helpers.tests). That generates two kinds of recording. One crowds
  onto a few keys and spots, and the other reaches every modifier, named key and part of the form.
- [test](test) has Node scripts that drive the built page in Chromium, for input that a page test
  can't give, such as a mouse with two buttons down.

Some spec functions and plain models look much like the code that they check, as `is_double_click`
looks like `Context.clicks`. Keep them apart, or one slip would change both.

The page uses Stet's look, icons, data_table, code_view, undo, tabs, dialog, toasts, tooltips and
shortcuts. It leaves out these parts:

- extra/zoomable and extra/gestures scale both axes and take a drag for panning. Here only time is
  zoomed, and a drag selects.
- widgets/range_slider always has a range, on a track of its own. Here a range is optional, and is
  drawn over the clips.
- extra/data_table isn't used for the accounts in the dialog, which are a list, as beside the form.
- extra/diff_view compares lines or prose, and the final forms are compared part by part.
