# Reviews

The five bugs below have since been fixed. The owner has let the other points stand, and README.md
gives them as limits.

## 2027-01-09, of 60ec9e8

I drove the built page in Chromium. I recorded at widths from 320 to 1920 px, pasted odd lists,
pressed shortcuts under the dialogs, used two tabs and full storage, and ran into the limit of 3,000
events while recording. I also ran 387 random recordings through the three switches, Cut, Keep only
this, Loop, Loop with values and Undo, and checked each download's releases, modifiers, click counts
and aimed places with a script of my own. No proved rule failed. Nine macros at the size limit each
loaded in under 4 s. I didn't try touch, another browser, or a recording of ten minutes.

### Bugs, worst first

**1. When a recording stops at its limit, the rest of her typing cuts it or replaces it.**

- Input: record until the page stops by itself, and finish the word. I got there by 1,490 taps, and
  also by a few keys and three minutes of moving the mouse.
- Right answer: the recording stays as it was. She was typing into the form, and never asked to stop
  or to edit. README.md says that her latest recording is kept.
- What it did: the keys ran as shortcuts.
  - "bo" and Backspace cut all 2,981 events, and saved the empty edit. Undo brings them back.
  - "carter" began a new recording at the first "r", so the page showed "Recording" beside the
    toast that said it had stopped. Esc then saved "ter" over the long recording. Undo brings that
    back, but after a reload it was gone for good.

**2. Looping or keeping one tap takes in the next one, if both were pressed in the same
millisecond.** That's rare, but can happen when a keyboard reports two keys at once.

- Input: record a click on Name, and then "a" and "b" with one timestamp, each held for 80 ms.
  Select the "a" clip, and Loop it 3 times.
- Right answer: "aaab", as it is when "b" comes 2 ms later. README.md says that keeping or looping
  one tap "leaves out the next press, even if the two overlap", and the page named only "a" as
  selected.
- What it did: Name ended as "ababab". Keep only this kept both keys.

### For the owner to decide

README.md names each of these gaps. I tried them, and they could hurt a user.

1. **A click on the very edge can go unaimed, with no word of it.** Miss Add account at (268, 232),
   and hit it at (271, 232) 280 ms later. With aiming on, the hit stays 1 px from the edge, since
   the two make a double click. The list says only "No actions were removed." The ticket would have
   it aimed. Should it be, or should the list say that it wasn't?
2. **Only tightening allows for a lenient desktop.** The other steps can hand over two clicks on
   Add account that such a desktop would join. Should the 16 px and 550 ms hold of the whole result?
   - Click at (330, 232), and 2 s later at (336, 232). Cut the wait, and they come 120 ms apart.
   - The cleanup removed a stray click from between two such clicks, and left them 360 ms apart.
   - Aiming put clicks at (272, 218) and (398, 246) on one spot, 510 ms apart. That leaves 10 ms for
     a late timer, where quicker clicks get 50.
3. **A double click can be parted with no warning.** Keep only a Shift clip that covers its second
   press, or loop with values where the typing began between its presses.
4. **One recording is all that's kept, and it's easily replaced.** Pressing Record, then Alt as for
   Alt+Tab, and then Esc saved a lone Alt over the last one. Also, a tab that once failed to save
   ignores a newer recording from another tab, and "Open the sample" there erased that one from
   storage, with no warning. Should a replaced recording be set aside, as it is for the sample?
5. **A loop with values drops a pinned cut or paste in a listed box,** and the dialog doesn't say so.
   I tried a pinned Ctrl+X.

## 2027-01-09, a second look, of 6d49974

I drove the built page in Chromium, where the first review didn't. I recorded and edited by emulated
touch, let a recording run to its ten minutes, used two mouse buttons at once, typed odd characters,
blocked the storage, and cut the saved text short. At the size limit I tried Loop × 50, a list of 50
rows, the table's last row and Copy. I also edited 273 random recordings, played each download back
into the practice form as browser input, and compared that form with the one that the page had
shown. Two differed, both by bug 1. No proved rule failed. I didn't try another browser or a real
phone. The code hasn't changed since the first review, so its two bugs are still open.

### Bugs, worst first

**1. If a cut takes the last moves of a drag, the download gives another form than the page shows.**

- Input: on the sample, select 10.27 s to 10.46 s, which is inside the drag on Storage, and Cut.
  Download, and play those events into the practice form while it records.
- Right answer: the same form both times, whether with 30 GB or 50. "The final form" is her only
  evidence of what the list will do, and README.md says that recording and scrubbing run the very
  same form.
- What it did: the page showed both accounts with 30 GB, and the list made both with 50 GB. Its last
  move is at (170, 180), and its release at (210, 180). Cutting a fumble does the same. I dragged to
  50 GB, overshot to 90 and cut the overshoot. The page showed 50 GB, and the list still gave 90.

**2. A press whose release goes unreported carries on with the button up.** That's rare. I made it
in two ways: by moves with no button down after a press, and by letting go of the left button while
the right one was down.

- Input: record a drag of the slider to (210, 180), and lose the release. Move to Add account, and
  click it.
- Right answer: an account with 50 GB. README.md says that when "a release goes unreported", a drag
  in a box or on the slider "stays where it had got to", and a button doesn't act.
- What it did: the slider followed the pointer, and the account got 100 GB.
  - After such a press at the end of "Ada King", moving away to the left selected it. Typing "s"
    then left just "s".
  - After such a press on Add account, a right click on it a second later added an account.

**3. Looping a range between the presses of a double click parts it, with no warning.** That's rare
too, since the range needs a key's press in it. Unlike the first review's gap 3, README.md promises
the warning here.

- Input: type "ab cd" in Name. Double-click at (115, 36), with the presses 340 ms apart and a tap of
  Shift between them, and type "x". Drag a range around just the Shift, and Loop it 3 times.
- Right answer: a warning. README.md says that the line over the timeline warns of looping "a range
  that begins or ends between its presses", and excepts only a selected clip.
- What it did: the line said only "1.84 s to 2.03 s, with 1 press." Name went from "x cd" to
  "axb cd".

### For the owner to decide

1. **The cleanup can drop all but the last turn of a loop with values,** as README.md says. Record a
   name and an unpinned Ctrl+S, and loop that with Al, Bo and Cy. The dialog says "3 turns would add
   0 accounts", and the download types only "Cy". The list of what the tidying did shows it
   afterward. Should the dialog warn that such turns need a pin?
2. **A range that's wholly inside a hold gets no note.** I selected five repeats of a held
   Backspace, and the line said only "with 0 presses", as it does for idle time. A cut there takes
   out those strokes. The range in bug 1 reads the same. README.md says that the line tells what a
   cut would do "to any hold that it crosses". Should that cover these?
3. **Keys that the form doesn't know aren't recorded, and nothing says so.** F2 left no clip, and
   Shift+Insert was listed as "Shift with no other key". So neither can be pinned, though README.md
   offers that for "an action that matters outside the form". Should they be recorded, or be named
   as a limit?
