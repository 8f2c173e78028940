# Reviews

## 2027-01-08, at bf1493f

**No bug found.** All of this was tried on the released page in Chromium, by key and mouse events:

- About 16,000 random steps in 360 calls: answers, skips, Back, corrections, the switch, early ends
  and reloads. The questions, answers, stamps, skip marks and the van's two warnings all matched a
  model written for this review. Each question found the caller where the directions had put them.
- Double and triple clicks in windows of several sizes, double key presses, Caps Lock and Ctrl+S.
- The alarm in both dialogs and after a skip, odd and long text in the blanks, copying, a save that
  was cut short, and a save that fails.
- Widths from 320 to 1100 px, and five of the longest slips as PDFs: one sheet each, A4 or Letter.

### For the owner to decide

README.md allows each of these, but each could hurt someone. The worst come first. Letters are keys,
two seconds apart, with Double-check off.

1. **A caller who's still in the garage may never be told to come out.** Press N Y N N N N N, so
   that they're invited in. Change the BATTERY box to Yes, and the card asks them back to the meter.
   They have to go, so click "End the call here". Then change the garage's check to "Can't tell".
   The van is warned, but there's nothing to read to the caller, who's taken to have left. Should
   every new doubt bring at least "stay out"?
2. **One extra key press ends a call as an emergency, for good.** Press N Y N N Y N, then Y twice
   quickly. The second Y answers the garage's check before anyone has read it. The slip says that
   danger was reported, and tells the van not to attend.
3. **A new caller's alarm goes on the last caller's slip.** Finish a call and fill in its address.
   Click "New call", and press F2 before "Clear and start". The emergency's slip has the last
   caller's name and address, and their finding is gone.
4. **A doubt at the first check doesn't keep the caller out.** After C S N, one who couldn't rule
   out smoke, hissing or swelling at the battery hears "You can go in now", on the strength of a
   look from the entrance.
5. **A caller is sent back to a place that was skipped.** After N Y S, change the SOLAR label to
   "Can't tell". The card says "Could you go back to the meter for a moment?", locked gate or not.
   The route at the top also ticks a skipped place as if it had been visited.
6. **A double key press answers an unread question,** though a double click doesn't. N twice quickly
   on the first card records No for the SOLAR label, which rules out six types. After N Y N N N N
   and a change of the BATTERY box to Yes, S twice quickly skips both places. Back undoes either.
7. **A save that can't be read is dropped without a word.** With the saved call cut short by hand, a
   reload shows a new call and no notice. I found no way to damage it through the page.
