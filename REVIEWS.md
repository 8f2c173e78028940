# Reviews

## 2027-01-08, at bf1493f

**No bug found.** All of this was tried on the released page in Chromium, by key and mouse events:

- About 16,000 random steps in 360 calls: answers, skips, Back, corrections, the switch, early ends
  and reloads. The questions, answers, stamps, skip marks and the van's two warnings all matched a
  model written for this review. Each question found the caller where the directions had put them.
- Double and triple clicks in windows of several sizes, double key presses, Caps Lock and Ctrl+S.
- The alarm in both dialogs and after a skip, odd and long text in the blanks, copying, a save that
  was cut short, and a save that fails.
- Widths from 320 to 1100 px, and five of the longest slips as PDFs: one sheet each, A4 or Letter.

### For the owner to decide

README.md allows each of these, but each could hurt someone. The worst come first. Letters are keys,
two seconds apart, with Double-check off.

1. **A caller who's still in the garage may never be told to come out.** Press N Y N N N N N, so
   that they're invited in. Change the BATTERY box to Yes, and the card asks them back to the meter.
   They have to go, so click "End the call here". Then change the garage's check to "Can't tell".
   The van is warned, but there's nothing to read to the caller, who's taken to have left. Should
   every new doubt bring at least "stay out"?
2. **One extra key press ends a call as an emergency, for good.** Press N Y N N Y N, then Y twice
   quickly. The second Y answers the garage's check before anyone has read it. The slip says that
   danger was reported, and tells the van not to attend.
3. **A new caller's alarm goes on the last caller's slip.** Finish a call and fill in its address.
   Click "New call", and press F2 before "Clear and start". The emergency's slip has the last
   caller's name and address, and their finding is gone.
4. **A doubt at the first check doesn't keep the caller out.** After C S N, one who couldn't rule
   out smoke, hissing or swelling at the battery hears "You can go in now", on the strength of a
   look from the entrance.
5. **A caller is sent back to a place that was skipped.** After N Y S, change the SOLAR label to
   "Can't tell". The card says "Could you go back to the meter for a moment?", locked gate or not.
   The route at the top also ticks a skipped place as if it had been visited.
6. **A double key press answers an unread question,** though a double click doesn't. N twice quickly
   on the first card records No for the SOLAR label, which rules out six types. After N Y N N N N
   and a change of the BATTERY box to Yes, S twice quickly skips both places. Back undoes either.
7. **A save that can't be read is dropped without a word.** With the saved call cut short by hand, a
   reload shows a new call and no notice. I found no way to damage it through the page.

## 2027-01-08, at 706d977

**Two bugs found,** both in runs of clicks. This review looked where the one above didn't, on the
released page in Chromium. Letters are keys, two seconds apart, with Double-check off.

### Bugs

1. **A triple click on a correction changes another answer too, and can end the call as an
   emergency.**
   - *Input.* In a window of 1366 by 768, press N Y N N Y N N Y Y, which gives A2. Under "Answers so
     far", triple-click Yes beside "Second, smaller meter", with the clicks 0.3 s apart and the
     mouse still.
   - *Right answer.* Only that answer changes, and the slip says Recheck, as it does after one
     click. README.md says that a correction changes just that answer, and that a run of clicks
     gives one answer.
   - *What it did.* The list moved up a row at the first click, and the third changed the garage's
     safety check from No to Yes. The slip is stamped Emergency, records a danger that nobody
     reported, and tells the van not to attend. That can't be taken back.
   - *It can also name a type on an answer that nobody gave.* After N Y N N Y N N N Y, do the same
     to Yes beside "Cabinet marked GATEWAY". The slip should say Recheck. But the STAYS LIVE warning
     becomes Yes too, and the slip is stamped Identified, for B3.
   - *How far it goes.* The emergency came in all six windows tried from 1280 by 720 to 1536 by 730,
     but not at 1920 by 950. A double click was safe, and so was a triple with clicks 0.2 s apart.
     On a phone (390 by 800), after N S S, three taps 0.3 s apart on the SOLAR label's Yes changed
     the GATEWAY cabinet as well. At that size, such a triple click on a type's "Close" undid the
     last answer of N N Y.
2. **On a touch screen, the fourth of a run of taps answers an unread question.**
   - *Input.* With touch emulated at 390 by 800, press N Y N N Y. Then tap Yes four times, about
     0.2 s apart.
   - *Right answer.* One answer, and the garage's check on the card, as after two or three taps, or
     five clicks of a mouse. README.md says that only the first of a run of quick clicks can answer.
   - *What it did.* It answered Yes to the garage's check too, which made an emergency. Six taps on
     No at the first card also recorded No for the SOLAR label.

### For the owner to decide

These go with the seven above. In the second of those, the keys should be N Y N N Y, since one more
N already brings up the garage's check.

8. **Space repeats the last answer that was clicked,** even at a safety check. After N Y N N Y, click
   Yes, wait, and press Space as if to scroll. That's an emergency. After a click on No, it invites
   the caller into the garage.
9. **Typing a name with no blank in focus can change the finding.** N N Y gives C3. Type "ton",
   Backspace and "ny" without clicking Caller first, and the slip is stamped Identified, for C2.
10. **Backing out of a call keeps its caller's name.** After N N Y, fill in Caller, and take back all
    three answers. The page looks like a new call, but the next slip has that name.

### Tried, with nothing wrong

- 328 clicks on the controls of five calls in four windows, doubled wherever another control came
  under the pointer. Held Enter and Space, and keys after the focused button is disabled.
- Six calls saved by each of three older builds (8af46a2, 9c51a14 and 7e1767d), then reloaded in
  this one. The browser's Back to a cached page, a duplicated tab, and storage that's blocked.
- Two far time zones, and the clock set back during the garage's wait.
- Dark mode, high contrast, the advice at 320 by 256, and the print layout in dark mode with a
  four-line address.
- Japanese input in a blank, and `!` on a French keyboard. Y does nothing on a Russian layout, nor
  does N with Shift held, or F2 in the middle of composing a word.
