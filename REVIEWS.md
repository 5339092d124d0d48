# Reviews

## 2027-01-08, of 0e6324b

I drove the built page in Chromium. I tried the ticket's cases 1 to 6, two tabs, copied tabs, Back
from another site, a crashed tab, full and blocked storage, double clicks, odd and overlong text,
about 80 searches, and up to 3,000 kept answers. I also took 1,350 random steps, wide and at 390 by
800, with 129 reloads among them. Each of those reloads brought back the same rulings, and marks and
chosen facets' counts always matched what was drawn. I didn't try touch, a real phone or another
browser.

### Bugs

Both are in the search, which leaves out answers with no warning.

1. **Her own answer isn't found by the numbers that she wrote in it.** For Q6, keep
   "480 240 120 60 so 18/3 = 6 hours", and search for "480 240", or for "240".
   - Right: 601, 602, 603, 614 and 9001. README.md says that the search lists the answers that have
     every word typed, and that numbers with a gap between them may be one number or two.
   - Seen: only the four samples. Match misses them too, so the same words typed with ", " between
     the first four numbers match 9001 at 60%, where they should at 100%.
2. **Some punctuation empties the search.** With no filters, search for "carried-forward".
   - Right: the 41 answers that "carried forward" lists, since README.md says that punctuation
     doesn't count.
   - Seen: none. Nor are there any for "air-resistance" (4 without the hyphen), "faster…" or
     "[faster]" (19 for "faster..." or "(faster)"), or "faster — walls" (9 without the dash).

### For the owner to decide

I saw each of these. README.md or a ticket allows them, but they could hurt her.

1. **A reload can put an edit's rulings on other words.** Keep "1.5 x 4200 x 80 = 504000 J" for Q1
   at 4/4, and press Edit. In a second tab, change 9001 to Q6 and "18/3 = 6 hours", and keep it.
   Reload the first. Its form has the Q6 words with Q1's four points given, and Keep stores that,
   which neither tab entered. In one tab, an edit that changes "J" to "W" and withholds MP4 comes back
   with "J" and MP4 withheld. The notice says only that the words are "as they were last kept".
2. **A copied tab can keep the first tab's rulings,** though "never another tab's rulings" must hold.
   README.md admits this for a first tab that's asleep. It also happens when the first tab has gone
   on to another page, and then Back leaves both tabs with the form. The copy says that it was
   "brought back". I copied by `window.open`, and stood in for sleep by pausing a tab and copying its
   storage by hand.
3. **Keep wipes a typed answer that it didn't keep.** Type the next script above the table, edit 9001
   or go back to an earlier form, and press Keep. The typed script is gone, and undo doesn't restore
   it. The earlier ticket says "clear the typed answer", perhaps meaning only the one that was kept.
4. **A reload loses the candidate's words,** which is README.md's open question. But words that she
   quotes in a reason are stored without Keep. They even stay in the tab's storage after she deletes
   the answer, if an edit of it has been put aside.
5. **One key can clear every ruling.** With the focus on the form's question, Down and then Up leaves
   the same question with no verdicts or reasons. Nothing asks first, and nothing brings them back.
6. **With the tab's storage full, a reload loses the form with no warning** beforehand or afterwards.
7. **A refused Keep can use up a number,** though an unfinished form must use up none. With room for
   about 100 characters in storage, three refused Keeps and a Discard made her first answer 9004.
8. **Two Keeps at the same instant, in two tabs, lose one answer** with no warning. That happened
   three times out of three, and not with 10 ms or more between them, so one person is unlikely to
   meet it.
