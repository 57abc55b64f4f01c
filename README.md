# Macro Trimmer

A timeline for recorded keys and pointer movements. Record a chore in the page's practice form, cut
the fumbles, loop a range, and get a brisk event list that leaves no key held and gives no click a
new meaning. It runs in the browser, with no server. It's written in Stet, whose pages are
experimental.

    stet run --watch    # serves it at http://127.0.0.1:8080, and needs Node 22.15 or later
    stet prove --thorough && stet test --thorough --scripts    # the page's tests need Chromium
    stet release        # writes the site to site/dist

## Using it

1. The page opens on a messy sample. Press **Record your own**, use the form, and press Esc.
2. Key holds, clicks and drags appear as clips in **Your edit**. Drag along the ruler to see the
   form's text, selection and focus at any moment.
3. Click a clip or drag across a range. Then **Cut** it, **Keep only this**, or **Loop** it. The
   line over the timeline says what a cut would do to any hold that it crosses.
4. The **Tidied** strip follows by itself, without the idle time or the actions that left no trace.
   **Keep** or **Pin** protects an action that matters outside the form, such as Ctrl+S.
5. Under the timeline are the tidied events, to copy or download as JSON, and the final form beside
   the original's.

`?` lists the shortcuts. The recording and your edit are kept in the browser. The undo history and
the settings last until a reload.

## The rules

**Every press has exactly one release, wherever you cut.** This is proved of every macro that the
page can make, whether by recording, cutting, looping, tidying or loading: each key's presses and
releases take turns, as do the button's, and nothing is down at the end
([macro.stet](site/src/rules/macro.stet)). Which events a cut keeps, and writing them as JSON, are
only tested.

**Tightening never turns two clicks into a double click, or changes which modifiers apply.** This is
proved for every macro and pace, and so is that a double click stays one. It's also proved that no
event comes later than it did, and that only a click waits longer than the pace
([tighten.stet](site/src/rules/tighten.stet), [promises.stet](site/src/rules/promises.stet)). A
double click here is two presses in a row within 500 ms and 4 of the form's pixels. A desktop that
allows longer may disagree.

**An automatic cleanup is kept only if the form ends up identical.** Every removal is checked by
replaying the macro without it, and is refused if the form would differ, or if anything that's left
would have other modifiers or another click count. It's proved that no removal escapes that check,
and that the tidied macro ends with the same form as your edit
([cleaned.stet](site/src/rules/cleaned.stet)). Identical covers the fields, the accounts, the focus,
the selection and the form's clipboard. The search for removals is only tested, and can miss some.

These are only tested, with examples and generated recordings:

- A cut or a loop keeps each remaining press's modifiers, and makes no new double click. Where it
  would, a pause is put in.
- A hold whose release is cut is released at the cut. A key or a click whose press is cut goes
  altogether, but a modifier is pressed at the cut.
- The cleanup leaves pinned clips alone.
- How the practice form behaves, how the browser's events are recorded, and all that the page shows.

## Decisions and limits

- The practice form is drawn by the page, and isn't made of the browser's own fields. That's what
  lets recording, scrubbing and the cleanup's check run the very same form. It has its own clipboard,
  takes no dead keys or input methods, and doesn't bring up a phone's keyboard.
- "Loop" repeats a range in the macro itself. "Play range" only replays it on the screen.
- A held key's repeats are events of their own, so tightening a hold never changes what it types.
- Cutting Shift changes the case of the letters a to z. Any other key types what it typed when it
  was recorded, since keyboard layouts differ.
- A macro can have 3,000 events and last ten minutes. Near that limit, tidying takes a second or
  more after each edit.
- With two tabs open, the last one to make an edit is the one that's saved.

## The code

- [site/src/rules](site/src/rules) has the rules and their claims, with no vars or views.
- [site/src/state](site/src/state) has the page's state and what changes it.
- [site/src/views](site/src/views) draws it.

The page uses Stet's look, icons, data_table, code_view, undo, tabs, dialog, toasts, tooltips and
shortcuts. It leaves out these parts:

- extra/zoomable and extra/gestures scale both axes and take a drag for panning. Here only time is
  zoomed, and a drag selects.
- widgets/range_slider always has a range, on a track of its own. Here a range is optional, and is
  drawn over the clips.
- extra/diff_view compares lines or prose, and the final forms are compared part by part.
