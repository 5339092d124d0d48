# Borderline Answer Finder

A catalog of 112 marked answers to six physics questions, where an examiner finds the closest
precedent and sees what one more mark would have taken. She can mark and keep her own answers beside
them, and is told when a ruling is out of step. The questions and samples are all made up. It's a web
page with no server, written in Stet, whose pages are experimental.

    stet run --watch    # serves it at http://127.0.0.1:8080, and needs Node 22.15 or later
    stet test --scripts # the scripts in test/ need Chromium, as do some of the tests
    stet prove
    stet release        # writes the site to site/dist

## Using it

- **Narrow the table** by question, marking point (given or withheld), kind of slip, mark or a
  search. Choose a slip, and the last column says how it was treated in each answer.
- **Type the answer that you're marking** above the table, to rank the rows by their wording.
- **Open a row** to see the candidate's words, each point and its reason. The most similar answers
  with one mark less and one mark more sit on either side, with the deciding points highlighted.
- **Press "Mark scheme"** beside the question's text, to show or hide what each point asks for.
- **Press "Mark this answer"** to give or withhold each point yourself, and **Keep** to add it to the
  table. Open one of yours to edit or delete it. "Delete all" is among the facets.
- **Use the keys:** J and K for rows, ← and → for neighbors, M for the form, and ? for the rest. Tab
  to one of the open answer's points, or point at it, to see its mark scheme. Escape leaves the typed
  answer.

The filters and the open answer are in the address, so Back works and a link can be shared. The
answer that you type is never put there, and isn't saved unless you keep it. On a small screen, the
facets, the comparison and the form open over the table. T closes them to reach the typed answer,
which keeps the filters and only puts a form aside.

## What was decided

- Each point is worth one mark. A point can be given in spite of a slip, which is then "let through".
- An answer has to match every choice, so two slips give the answers that have both. A choice
  replaces its rivals: another mark or marker, another question and its points, or the same point's
  opposite.
- A facet's count is the size of the table once it's chosen, allowing for the search and the other
  choices. A facet that's already chosen shows the present size, and a click lets go of it.
- The marking points on offer are the chosen question's, or else those of the answer on show.
- The most similar answer has the fewest points marked differently. Ties are settled by the
  percentage of words and numbers that aren't shared, plus 10 for each point whose slip differs, and
  then by the pack's order.
- All the points that differ are highlighted, even one that the better answer lost, as for 314 and 318.
- The search lists the answers that have every word typed, in any order, in their number, their words,
  their reasons or the names of their slips, even one that was let through. Case, accents and
  punctuation don't count, and nor do the spaces round a sign or before a unit, though "m/s" is one
  word. A number has to be whole, so 50400 doesn't find 504 000, and 5 doesn't find 1.5.
- In a search, brackets of any shape, an ellipsis, a long dash (– or —) and a hyphen between letters
  count as spaces. A minus sign is still looked for, which is any −, a hyphen that isn't between
  letters, or a dash straight after ^. So are < and >, unless they enclose something, as in "<drag>".
- A searched word that begins with a letter is found only where no letter, Latin or Greek, comes just
  before it. So "resist" finds "resistance", but "KE" doesn't find "taken", "Δθ" doesn't find "mcΔθ",
  and "v²" doesn't find "½mv²".
- The words of a slip's name are found separately, like any others, so "wrong unit" lists 25 samples,
  where the Wrong unit facet has 9.
- "50 400", "50,400" and "50400" are alike. So are 2½ and 2.5, .5 and 0.5, 10⁻⁵ and 10^-5, and ×, *
  and an x with no letter beside it.
- "6 300" may be one number or two, so a search for it lists 117, which has 6300, and 13 answers with
  a 6 and a 300. A search for "480,240" looks for one number.
- In your own words and reasons, digits grouped by ordinary spaces count both as one number and as
  separate ones, unless a group begins with 0. So "240" finds your "480 240 120", and "504" doesn't
  find your "504 000". In a sample, and in choosing neighbors,
  such digits are always one number.
- Match reads each such number of yours as the typed answer has it. That's as separate ones if the
  typed answer has any of them and not the whole, both ways if it has them all and the whole, and
  otherwise as one.
- The typed answer is a real candidate's work, so a reload loses it unless it's been kept.
- A number times ten to a whole power is one number: its value in full, with no zeros at the end of
  its decimals. So 5.0 × 10⁻³ is 0.005, in a search, a typed answer or a sample. The power is raised
  or follows ^, and has one or two digits and perhaps a minus sign. So 10^100, 10^2.5, 10^+5, 10^(5)
  and 5e3 don't count. Gaps in the first number are inside it, so "5 040 × 10²" is 504000. The times
  sign is needed, so a typed "5.0 10⁵" doesn't match 5.0 × 10⁵. A bracket cuts it up, even in a search.
- Other numbers are read as they're written, so 14.0 differs from 14. The search also finds the parts
  of a sample's standard form, so just "10^-5" or just "1.7" finds 315's 1.7 × 10⁻⁵.
- The Match column goes by shared words and numbers. It knows no physics, and suggests no mark.
- A row has all of the candidate's words, and is only as tall as they or its slips need. A line doesn't
  break at an ordinary space inside a number, such as 504 000 or 1.7 × 10⁻⁵. With a slip chosen, the last column
  has all of the reason.
- The mark scheme can be read without a tooltip. It starts hidden each time that the page loads. Once
  shown, it stays shown from one answer to the next, and is always for the question on show.
- An open answer stays open when the filters hide it, and says so. Until one is opened, a wide
  screen shows the top row.
- The page fits any window from 320 pixels wide, by touch or mouse, and with scrollbars that take up
  room. Only the answers that sit side by side may scroll sideways.
- No answer to Q5 scored 1, on purpose. Open 505 to see an answer with no neighbor on either side.

## Your own answers

These must always hold:

- Your rulings never pass for the senior team's. Your answers are tagged "Mine" wherever they appear.
  Neighbors, "Samples by mark" and the totals in a slip's heading use only the senior team's samples.
- With your answers included, a facet's count is the number of rows that choosing it gives, and a
  mark is the sum of the points shown as given.
- A real candidate's words are saved only by Keep, stay out of the address unless you search for
  them, and are gone from the browser's storage once deleted.
- Keep never replaces a version of an answer that was kept after your edit began, unless you say yes.
- The search never leaves out an answer, yours or a sample, that has every word typed, by the rules
  above.
- A form that's brought back never gives or withholds a point except as you did, and never has
  another question's or another tab's rulings.
- An unfinished form adds no row, changes no count or kept answer, and uses up no number.

**The form** starts with the typed answer, for the chosen question, or else that of the answer on
show. Each point starts undecided, and another question clears the rulings. There's one form at a
time, and the page asks before replacing one that you've worked on. Opening a precedent puts it
aside, and "Back to the form", M or the browser's Back returns to it.

**After a reload** the form comes back, in view or put aside as it was, and says so. It has its
question, verdicts, slips and reasons. If you'd worked on it, the page still asks before replacing it.

- The candidate's words don't come back, since the owner has decided that an unfinished form never
  saves them. A new answer has none. An edit is of the same answer, with its words as they were last
  kept, or none if it has been changed or deleted since you pressed Edit.
- Reasons are held as you type them, with anything that you quote in them, until the form goes.
- Each tab has its own form, and a new tab has none. After Keep or Discard, nothing comes back.
- A browser gives a duplicated tab a copy of the form, which the page drops as soon as the first tab
  says that it's still there.
- If the browser won't hold a change, you can go on marking, but a reload then brings back no form,
  since an earlier one could have a ruling that you've changed. Nor does one that can't be read.

**Keep** needs a letter or a digit in the words, in any alphabet, every point decided, and a reason
wherever there's a slip or a withheld point. Any other blank reason becomes the point's usual one.
The words may have 1,000 characters, and a reason 300. If anything's amiss, or the browser won't
save, the form says what, and stays filled in. Keep clears the typed answer only if the form was
opened from it, and you haven't changed it since, even to the same words.

**Kept answers** are in this browser alone, where every tab sees them. They're rows like any other,
with their words exactly as typed. Numbers run from 9001 and are never reused, and an edit keeps its
number. Deleting asks first.

- An edit starts with the usual reasons blank again, so a point that you then withhold needs its own.
- If an answer is kept again during your edit, even with nothing altered, the form says that it has
  changed, and Keep asks before replacing it. If it changes while you're asked, you're asked again.
- If it's deleted during an edit, the form says so, and Keep gives it a new number.
- Each Keep stores a random version, which is how a reload can tell that an answer has changed.
  Earlier builds stored none, so an edit that one of them held comes back as changed, to be safe.
- If the stored last number has been damaged to the largest there is, no new answer can be saved, and
  Keep says so.
- A stored answer that can't be read is counted under "My answers", and stays until you delete all.
- A slip's totals are for the senior team's rows in the table, so with "Me" chosen they're both 0.
- With more than 200 answers in all, only the rows in view are drawn, which keeps the page quick.

**A ruling is out of step** by comparison with others for the same question, point and slip.

- If the senior team has any, it's out of step when all of theirs went the other way.
- If they have none, it's out of step when any other answer of yours has one that went the other way.
- Where the senior team went both ways, your rulings aren't compared, even with each other. That's
  the owner's decision, since the wording decides those, as in 101 and 105.
- Rulings with no slip aren't compared. Being out of step never stops you keeping an answer.
- The form has a note beside each such point, and the bar that has Keep names them all.

## The rules, and how they're checked

The proofs are about what the page works out, for any answers, and not about what it draws. So for
every rule, it's only tested that a click or a key reaches the proved code, and that the page shows
the result. Anything more that's only tested is listed beside its rule. "Samples" are the senior
team's answers.

| Rule | Proved | Only tested |
|-|-|-|
| A facet's count matches what choosing it gives. | The count is the number of rows after that choice, or the present number if it's already chosen. The rows are just the answers that match every choice. A new choice replaces its rivals, such as another mark, but never a choice that an answer could also have met. | Keeping the choices in the address. |
| A mark is the sum of the points shown as given. | The mark is the number of points that are given. | |
| An answer has one ruling for each of its question's points. | That holds for every sample, and for every answer of yours that's read from storage. No two samples share a number. | Reading the samples' files, including which ruling and which words go with each point. |
| Neighbors come from the same question, even if filtered out. | A neighbor is a sample from the same question, exactly one mark away. No such sample is more similar, by the measure above, and a tie goes to the earlier one. The code that finds them can't be handed the filtered rows in place of the samples. | Cutting an answer into the words and numbers that the measure counts. |
| The deciding points are highlighted. | They're just the points that the two answers were marked differently on. At least one was given only to the better answer. | |
| When there's no neighbor, the page says so. | There's none exactly when no sample for that question has that mark. An answer of yours may still have it. | |
| A slip that cost a point isn't shown as let through. | A slip counts as let through only if every point with it was given. If it cost a point, the ruling picked for the table's last column is a withheld one. | |
| The search finds every word, but only whole numbers and the starts of words. | An answer that has every searched word is listed, once. A listed answer has them all, though "50 400" may be found as 50400. | Which of an answer's text is searched, where a word or a number begins and ends, and how punctuation, symbols and standard form are read. |
| Your rulings never pass for the senior team's. | No answer of yours is ever a sample or a neighbor, whatever is in storage. A slip's totals count only the samples. | That "Samples by mark" leaves yours out. |
| Keep refuses just what's amiss. | A form is accepted exactly when it has a question and meets the conditions above. The answer then has the form's verdicts and slips. Every point is undecided in a new form, and after a change of question. | What counts as a letter, a digit or a blank reason. That the form records what you enter, and an edit starts with what you kept. That words and reasons are kept as typed, and a kept answer reads back unchanged. |
| Keep replaces a newer version only if you say yes. | An answer is written only under a new number, or over a version that was just read from storage and is either the one given as the edit's start or one that you said yes to. | That Keep is given the form's own starting version, that each Keep stores a new one, and that the form says when it has changed. |
| Numbers run from 9001, and aren't reused. | A new number is at least 9001, and is above all those that were found in storage. There's none only if the largest possible was found, and working it out never panics. | Storing and finding those, including the last one used. |
| A ruling is out of step as described above. | It's out of step with just the answers that the rule gives, and never if a sample agrees with you. A kept answer counts as out of step exactly when one of its rulings is. The points picked for the form's warning are just those that are out of step. | That the rule is given all the samples and all your answers, and the right ruling from a form. That the warning is in view with Keep. |
| A candidate's words are saved only by Keep. | The page writes to storage only to keep an answer, delete one or hold a form. Only Keep's code saves an answer. The text that's made for holding a form leaves out the words, but not what you quote in a reason. | That only the Keep button runs that code, and that nothing but that text and a random id is held. That deleting waits for your yes, and removes the words. That they stay out of the address. |
| A form comes back as you left it, but for the words. | A form that's written and then read has the same question, verdicts, slips and reasons. It edits the same answer, if any, and remembers whether you'd worked on it. Any words in it are that answer's, from the version that the edit began with. | That every change is written, and that an edit gets its words back. That nothing comes back after Keep, Discard or a refused write. |
| A form is its tab's alone, and changes no kept answer or number. | Holding a form writes only to the tab's own storage. | That a form is read only from there, and changes no row, count or number. That a copied tab drops its copy. |

That the open answer is a sample, or is yours and fits its question, is checked each time that its
neighbors are worked out. Everything else is only tested, including sorting, ranking, the keys and
the small layout.

- Page tests read back the points and highlights of all 112 samples. From seven starting points, they
  click every unchosen facet and count the rows.
- site/src/pack/boundaries.expected pins each sample's mark, neighbors and deciding points.
- test/highlights.mjs reads the highlights' colors from the screen, for 104 and its neighbors, in
  light and dark. A verdict's color is checked only by eye.
- test/table.mjs checks at ten widths that no row's words or reason are cut off, and no number is split.
- test/fit.mjs goes through each screen from 320 pixels up, by touch and with scrollbars, and checks
  that nothing leaves the window, is cut off at the side or scrolls sideways.
- test/many.mjs times the page with 500 answers of yours.
- test/tabs.mjs tries a tab that's copied by `window.open`, and a page that Back wakes from the
  browser's cache.

## Known limits

- Match ignores signs and order, so a wrong answer can match a full-marks sample at 100%, and 10⁵
  matches 10⁻⁵ if no number multiplies them.
- A search for "504,000 000" is read as two numbers, and one for "400" also finds your "50 400".
- Discard doesn't ask, and nor does changing the form's question.
- Words that you quote in a reason stay in a held form, even after the answer is deleted.
- A copied tab keeps its copy of the form if the first tab is asleep, or has left the page.
- A browser has no lock on its storage, so two tabs that press Keep within a few milliseconds can take
  the same number or replace the same version, and one Keep is then lost.
- A Keep that the browser refuses may use up a number.
- If an older build is still open in another tab, a reload can miss its change to an answer that has
  no version.
- There's no export. Clearing the site's data loses your answers, and starts the numbers again at 9001.
- A link to 9001 opens the reader's own 9001.
- A number with thin spaces can break over two lines.
- In high contrast, a slip that cost a point looks like one that was let through.
- The page has been looked at only in Chromium. It hasn't been tried with a screen reader, or on a
  phone that puts a tab to sleep.

## The code

- site/src/rules has the rules and their claims, with no vars or views.
- site/src/pack has the samples as plain text, in the format that reading.stet describes. They're
  read at build time, so a malformed one stops the build.
- narrowing.stet, desk.stet, drafting.stet, shelf.stet, keys.stet and screen.stet have the state, and
  site/src/views draws it.
- saved has the layouts of a kept answer and a held form, so that a later build can still read them.
- test has Node scripts for what a page test can't see, which is colors, where lines break,
  scrollbars, speed, and copied tabs.

It uses Stet's look, data_table, panes, dialog, shortcuts, tooltips and icons. These were left out:

- data_table's own search and filters, and MultiSelect. They keep their choices in a popup, while
  here every count has to be in sight, and has to come from the proved rule.
- diff_view marks every word that changed between two drafts. These are different candidates, and
  only the words that decided a point should stand out.
- tabs would hide two of the three answers on a phone, where a swipe keeps them side by side.
- storage's slot may keep copies of old text, which would outlast a deletion, and its records show a
  change before it's known to be saved.
- drafts.Autosave keeps every edit of a form, which here would include the candidate's words.
