# Reviews

## 2027-01-08, of 0e6324b

I drove the built page in Chromium. I tried the ticket's cases 1 to 6, two tabs, copied tabs, Back
from another site, a crashed tab, full and blocked storage, double clicks, odd and overlong text,
about 80 searches, and up to 3,000 kept answers. I also took 1,350 random steps, wide and at 390 by
800, with 129 reloads among them. Each of those reloads brought back the same rulings, and marks and
chosen facets' counts always matched what was drawn. I didn't try touch, a real phone or another
browser.

### Bugs

Both are in the search, which leaves out answers with no warning.

1. **Her own answer isn't found by the numbers that she wrote in it.** For Q6, keep
   "480 240 120 60 so 18/3 = 6 hours", and search for "480 240", or for "240".
   - Right: 601, 602, 603, 614 and 9001. README.md says that the search lists the answers that have
     every word typed, and that numbers with a gap between them may be one number or two.
   - Seen: only the four samples. Match misses them too, so the same words typed with ", " between
     the first four numbers match 9001 at 60%, where they should at 100%.
2. **Some punctuation empties the search.** With no filters, search for "carried-forward".
   - Right: the 41 answers that "carried forward" lists, since README.md says that punctuation
     doesn't count.
   - Seen: none. Nor are there any for "air-resistance" (4 without the hyphen), "faster…" or
     "[faster]" (19 for "faster..." or "(faster)"), or "faster — walls" (9 without the dash).

### For the owner to decide

I saw each of these. README.md or a ticket allows them, but they could hurt her.

1. **A reload can put an edit's rulings on other words.** Keep "1.5 x 4200 x 80 = 504000 J" for Q1
   at 4/4, and press Edit. In a second tab, change 9001 to Q6 and "18/3 = 6 hours", and keep it.
   Reload the first. Its form has the Q6 words with Q1's four points given, and Keep stores that,
   which neither tab entered. In one tab, an edit that changes "J" to "W" and withholds MP4 comes back
   with "J" and MP4 withheld. The notice says only that the words are "as they were last kept".
2. **A copied tab can keep the first tab's rulings,** though "never another tab's rulings" must hold.
   README.md admits this for a first tab that's asleep. It also happens when the first tab has gone
   on to another page, and then Back leaves both tabs with the form. The copy says that it was
   "brought back". I copied by `window.open`, and stood in for sleep by pausing a tab and copying its
   storage by hand.
3. **Keep wipes a typed answer that it didn't keep.** Type the next script above the table, edit 9001
   or go back to an earlier form, and press Keep. The typed script is gone, and undo doesn't restore
   it. The earlier ticket says "clear the typed answer", perhaps meaning only the one that was kept.
4. **A reload loses the candidate's words,** which is README.md's open question. But words that she
   quotes in a reason are stored without Keep. They even stay in the tab's storage after she deletes
   the answer, if an edit of it has been put aside.
5. **One key can clear every ruling.** With the focus on the form's question, Down and then Up leaves
   the same question with no verdicts or reasons. Nothing asks first, and nothing brings them back.
6. **With the tab's storage full, a reload loses the form with no warning** beforehand or afterwards.
7. **A refused Keep can use up a number,** though an unfinished form must use up none. With room for
   about 100 characters in storage, three refused Keeps and a Discard made her first answer 9004.
8. **Two Keeps at the same instant, in two tabs, lose one answer** with no warning. That happened
   three times out of three, and not with 10 ms or more between them, so one person is unlikely to
   meet it.

## 2027-01-08, of 77ade32

A second look at the same code, where the first didn't go. I drove the released page in Chromium,
with emulated touch from 320 to 1366 wide. I tried the ticket's case 7, swipes, turning the screen,
double taps, keys in dialogs and narrow windows, sorting, pasting, signs in the address, high
contrast, a damaged answer, waking a page whose answers had changed, and 600 jumbles of notation.
All 412 rows of a long, uneven table can be scrolled to. The form agreed with a model of my own on
the mark and deciding points of all 96 sets of verdicts, and on all 552 rulings with a slip, as
compared with the senior team's. I found no panic, and no wrong mark or neighbor. I didn't try a
real phone, another browser or a screen reader.

### Bugs

1. **In a narrow window, T loses the start of what she types, and can clear her filters.** At 960 by
   900, which is half of a common monitor, go to `?only=q2.loose_wording&answer=204`. Press T, and
   type "accelerates until drag equals weight".
   - Right: that's the typed answer, and it ranks the 8 filtered rows, as it does at 1366 wide. The
     help gives T as "Type the answer you're marking".
   - Seen: T does nothing while an answer is open, and the letters act as shortcuts. The filters are
     cleared, the answer closes, and all 112 rows are ranked by "il drag equals weight".
2. **The page doesn't fit a phone that's narrower than 387.** At 360 by 740 with touch, choose Q1,
   and tap "Mark this answer".
   - Right: everything fits, as it does at 390. Marking has to work on a phone.
   - Seen: the page is 387 wide. That button, the question's text, the form and Keep are cut off on
     the right, and "Back to the table" is below the screen. Swiping didn't bring them into view. At
     320, only 15 pixels of Keep show, beside the whole of Discard. It overflows at 375 too, but not
     at 360 with a mouse.
3. **Most of the table's scrollbar is outside the window.** Open the page at 1366 by 768, in a
   browser whose scrollbars take up room.
   - Right: a whole scrollbar, and nothing to scroll sideways.
   - Seen: the table is 9 pixels too wide, so just 6 of its scrollbar's 15 show. A sideways scrollbar
     takes half a row, of the five in view. It's as much too wide at each width that I tried from
     1000 up.
4. **A number with thin spaces is split over two lines.** With a kept answer of
   "E = 1.5 × 4200 × 80, so the energy i i i i i i i i i is 504 000 000 J", whose last number has
   U+2009 in its gaps, look at its row at 390 by 800 with touch. The i's just bring it to the edge.
   - Right: one line, since README.md says that a line never breaks inside a number. The search and
     Match both read such gaps as inside it.
   - Seen: the number is on two lines.

### For the owner to decide

I saw each of these. README.md or a ticket allows them, or says nothing, but they could hurt her.

1. **A wrong answer can match a full-marks sample at 100%,** since Match ignores signs and order. For
   Q3, "current = 6/1200 = 0.005; charge = 0.005 x 300 = 1.5 A/s" puts 312 on top, at 100% and 4/4.
   But 312 has "A s", and the senior team withheld MP4 for "A/s" in 313, which is third. Likewise,
   203's words with the first "weight" and "drag" swapped match 203 at 100%.
2. **An edit silently undoes a ruling that another tab kept.** Keep a Q1 answer at 4/4, and press
   Edit. In a second tab, withhold its MP4 with a reason, and keep it. In the first, change only the
   words, and press Keep. It's 4/4 again, and the reason is gone. The form never said that the
   answer had changed, though it does say so of a deletion.
3. **Discard doesn't ask, and can't be undone,** even with the words typed and every point decided.
   It's next to Keep, and Back brings nothing back. Replacing the same form does ask.
4. **A shared link to one of her answers opens somebody else's.** Everyone's numbers start at 9001.
   Her link to a Q1 answer opened a Q6 answer with that number in a second browser, with no warning.
5. **In high contrast, a slip that cost a point looks like one that was let through.** With forced
   colors, the "Missing unit" tags of 101 and 105 are both dashed, which the help explains as let
   through. A row's given and withheld points differ only by a bold digit.
