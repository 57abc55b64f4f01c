# Reviews

## 2027-01-09, of 60ec9e8

I drove the built page in Chromium. I recorded at widths from 320 to 1920 px, pasted odd lists,
pressed shortcuts under the dialogs, used two tabs and full storage, and ran into the limit of 3,000
events while recording. I also ran 387 random recordings through the three switches, Cut, Keep only
this, Loop, Loop with values and Undo, and checked each download's releases, modifiers, click counts
and aimed places with a script of my own. No proved rule failed. Nine macros at the size limit each
loaded in under 4 s. I didn't try touch, another browser, or a recording of ten minutes.

### Bugs, worst first

**1. When a recording stops at its limit, the rest of her typing cuts it or replaces it.**

- Input: record until the page stops by itself, and finish the word. I got there by 1,490 taps, and
  also by a few keys and three minutes of moving the mouse.
- Right answer: the recording stays as it was. She was typing into the form, and never asked to stop
  or to edit. README.md says that her latest recording is kept.
- What it did: the keys ran as shortcuts.
  - "bo" and Backspace cut all 2,981 events, and saved the empty edit. Undo brings them back.
  - "carter" began a new recording at the first "r", so the page showed "Recording" beside the
    toast that said it had stopped. Esc then saved "ter" over the long recording. Undo brings that
    back, but after a reload it was gone for good.

**2. Looping or keeping one tap takes in the next one, if both were pressed in the same
millisecond.** That's rare, but can happen when a keyboard reports two keys at once.

- Input: record a click on Name, and then "a" and "b" with one timestamp, each held for 80 ms.
  Select the "a" clip, and Loop it 3 times.
- Right answer: "aaab", as it is when "b" comes 2 ms later. README.md says that keeping or looping
  one tap "leaves out the next press, even if the two overlap", and the page named only "a" as
  selected.
- What it did: Name ended as "ababab". Keep only this kept both keys.

### For the owner to decide

README.md names each of these gaps. I tried them, and they could hurt a user.

1. **A click on the very edge can go unaimed, with no word of it.** Miss Add account at (268, 232),
   and hit it at (271, 232) 280 ms later. With aiming on, the hit stays 1 px from the edge, since
   the two make a double click. The list says only "No actions were removed." The ticket would have
   it aimed. Should it be, or should the list say that it wasn't?
2. **Only tightening allows for a lenient desktop.** The other steps can hand over two clicks on
   Add account that such a desktop would join. Should the 16 px and 550 ms hold of the whole result?
   - Click at (330, 232), and 2 s later at (336, 232). Cut the wait, and they come 120 ms apart.
   - The cleanup removed a stray click from between two such clicks, and left them 360 ms apart.
   - Aiming put clicks at (272, 218) and (398, 246) on one spot, 510 ms apart. That leaves 10 ms for
     a late timer, where quicker clicks get 50.
3. **A double click can be parted with no warning.** Keep only a Shift clip that covers its second
   press, or loop with values where the typing began between its presses.
4. **One recording is all that's kept, and it's easily replaced.** Pressing Record, then Alt as for
   Alt+Tab, and then Esc saved a lone Alt over the last one. Also, a tab that once failed to save
   ignores a newer recording from another tab, and "Open the sample" there erased that one from
   storage, with no warning. Should a replaced recording be set aside, as it is for the sample?
5. **A loop with values drops a pinned cut or paste in a listed box,** and the dialog doesn't say so.
   I tried a pinned Ctrl+X.
