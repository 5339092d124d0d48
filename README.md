# Borderline Answer Finder

This page is for an examiner who meets an odd answer, and needs to know how the senior team treated
others like it. It has 112 marked samples for six physics questions, all made up. You find the closest
precedent, and see what one more mark would have taken. You can also mark and keep your own answers,
and are told when a ruling is out of step.

## Find a precedent

The page has no server, and is written in Stet, whose pages are experimental. With Node 22.15 or
later, run `stet run --watch`, and open http://127.0.0.1:8080 in a wide window.

1. Type "The particles move faster so there are more collisions with the walls" in the field above
   the table.
2. Answer 401 rises to the top with a Match of 68%, and is shown below the table. It scored 2/3.
3. Look to its right, under "One mark more". Answer 402 "Gains MP2 More frequent hits", and its words
   "there are more collisions per second with the walls" are highlighted in yellow.
4. Read MP2 in 401, which is tagged "Deciding". It was withheld because “More collisions” has no sense
   of rate. So the answer that you typed needs "often" or "per second" to earn that mark.

You can also narrow the table by the facets or the search, and click any row to open it. Press "Mark
this answer" to rule on an answer yourself, and Keep to add it to the table. Press ? for the keys.

## What is proved, and what is only tested

The proofs cover what the page works out, for any answers. It's only tested that a click or a key
reaches the proved code, and that the page shows the result.

- **Counts.** It's proved that a facet's count is the number of rows that choosing it gives, and that
  the rows are just the answers that match every choice. A choice replaces its rivals, and never
  another that an answer could also meet.
- **Marks.** It's proved that a mark is the number of points given, that each sample or kept answer
  has one ruling for each point, and that no two samples share a number. A slip that cost a point
  never counts as let through, and the ruling picked to show it is a withheld one. Reading the
  samples' files is only tested.
- **Neighbors.** It's proved that a neighbor is the most similar sample from the same question that's
  one mark away, whatever the filters are, and that there's none only if no such sample exists. The
  deciding points are just those marked differently, and at least one favors the better answer.
  Cutting an answer into words and numbers is only tested.
- **The search.** It's proved that an answer with every searched word is listed once, and that a
  listed answer has them all. Which text is searched, where a word or a number begins and ends, and
  how punctuation and notation are read are only tested.
- **Your answers.** It's proved that none of yours is ever a sample or a neighbor, or counts in a
  slip's totals. That "Samples by mark" leaves them out is only tested.
- **Out of step.** It's proved that the rule below picks just the right answers and points, and never
  warns you when a sample agrees with you. That it's given all the answers and the form's ruling is
  only tested.
- **Keep.** It's proved that a form is accepted exactly when it meets the conditions below, that the
  answer has its verdicts and slips, and that a new form or question starts undecided. What counts as
  a letter, a digit or a blank is only tested, and so is keeping words and reasons as typed.
- **Replacing.** It's proved that an answer is written only under a new number, or over a version just
  read from storage that's either the one given as the edit's start or one that you said yes to. That
  Keep is given the right start, and stores a new version, is only tested.
- **Numbers.** It's proved that a new number is at least 9001, and above all those that were found in
  storage. Storing and finding those is only tested.
- **A candidate's words.** It's proved that storage is written only to keep an answer, delete one or
  hold a form, and that a form's held text leaves out the words, though not what you quote in a
  reason. It's only tested that nothing but the Keep button saves them, that deleting asks and removes
  them, and that they stay out of the address.
- **A held form.** It's proved that it's written only to the tab's own storage, and reads back with
  the same question, verdicts, slips and reasons. Any words in it are from the version that its edit
  began with. It's only tested that every change is held, that it stays in its tab, and that it goes
  when it should.

That the open answer is a sample, or is yours and fits its question, is checked each time that its
neighbors are worked out. Everything else is only tested, including Match, sorting, the keys and the
layout.

## The rules

These must always hold, apart from the known limits below.

- A facet's count is the number of rows that choosing it gives, and a mark is the sum of the points
  shown as given, with your answers included.
- The search never leaves out an answer, yours or a sample, that has every word typed.
- Your rulings never pass for the senior team's. Your answers are tagged "Mine" wherever they appear.
  Neighbors, "Samples by mark" and the totals in a slip's heading use only the samples.
- A real candidate's words are saved only by Keep, so a reload loses those that you've only typed.
  They stay out of the address unless you search for them, and are gone from storage once deleted.
- Keep never replaces a version of an answer that was kept after your edit began, unless you say yes.
- A form that's brought back never gives or withholds a point except as you did, and never has
  another question's or another tab's rulings.
- An unfinished form adds no row, changes no count or kept answer, and uses up no number.

### The table and the comparison

- Each point is worth one mark. A point can be given in spite of a slip, which is then "let through".
- An answer has to match the search and every choice, so two slips give the answers that have both. A
  choice replaces its rivals: another mark or marker, another question and its points, or the same
  point's opposite. A chosen facet shows the table's present size, and a click lets go of it.
- The marking points on offer are the chosen question's, or else those of the answer on show.
- With a slip chosen, the last column has all of the reason for its ruling. The heading's totals are
  for the rows in the table, so with "Me" chosen they're both 0.
- A row has all of the candidate's words, and is only as tall as it needs to be. A line doesn't break
  at an ordinary space inside a number, such as 504 000 or 1.7 × 10⁻⁵.
- The filters and the open answer are in the address, so Back works and a link can be shared.
- An open answer stays open when the filters hide it, and says so. Until one is opened, a wide screen
  shows the top row.
- The most similar answer has the fewest points marked differently. Ties are settled by the
  percentage of words and numbers that aren't shared, plus 10 for each point whose slip differs, and
  then by the pack's order.
- All the points that differ are highlighted, even one that the better answer lost, as for 314 and
  318. No answer to Q5 scored 1, so 505 has no neighbor on either side.
- "Mark scheme" shows what each point asks for, for the question on show. It starts hidden, and then
  stays as you leave it. Tabbing to a point, or pointing at it, shows its scheme too.
- J and K go through the rows, ← and → to the neighbors, and M to the form. T reaches the typed
  answer, and Escape leaves it.
- The page fits any window from 320 pixels wide, by touch or mouse, and only the answers that sit side
  by side may scroll sideways. On a small screen, the facets, the comparison and the form open over
  the table. T closes them, which keeps the filters and only puts a form aside.
- With more than 200 answers in all, only the rows in view are drawn.

### The search and Match

- The search looks for every word typed, in any order, in an answer's number, words, reasons and the
  names of its slips, even one that was let through. A name's words are found separately, so "wrong
  unit" lists 25 samples, where the facet has 9.
- Case, accents and punctuation don't count, and nor do the spaces round a sign or before a unit,
  though "m/s" is one word. Brackets, an ellipsis, a long dash (– or —) and a hyphen between letters
  count as spaces.
- A minus sign is looked for, which is any −, any other hyphen, or a dash straight after ^. So are <
  and >, unless they enclose something, as in "<drag>".
- A word is found only where no Latin or Greek letter comes just before it. So "resist" finds
  "resistance", but "KE" doesn't find "taken", and "Δθ" doesn't find "mcΔθ".
- A number has to be whole, so 50400 doesn't find 504 000, and 5 doesn't find 1.5.
- "50 400", "50,400" and "50400" are alike. So are 2½ and 2.5, .5 and 0.5, 10⁻⁵ and 10^-5, and ×, *
  and an x with no letter beside it. Other numbers are read as they're written, so 14.0 differs from
  14.
- A number times ten to a whole power is one number: its value in full, with no zeros at the end of
  its decimals. So 5.0 × 10⁻³ is 0.005, and "5 040 × 10²" is 504000. The times sign is needed, and a
  bracket cuts the number up. The power is raised or follows ^, and has one or two digits and perhaps
  a minus sign, so 10^100, 10^2.5, 10^+5 and 5e3 don't count. The search finds the parts too, so just
  "10^-5" or just "1.7" finds 315's 1.7 × 10⁻⁵.
- A searched "6 300" may be one number or two, so it lists 117, which has 6300, and 13 answers with a
  6 and a 300. A searched "480,240" is one number.
- In your own words and reasons, digits grouped by ordinary spaces count both as one number and as
  separate ones, unless a group begins with 0. So "240" finds your "480 240 120", and "504" doesn't
  find your "504 000". In a sample, and in choosing neighbors, such digits are always one number.
- Match is the share of words and numbers that a row and the typed answer have in common, and suggests
  no mark. It reads each such number of yours as separate ones if the typed answer has any of them and
  not the whole, both ways if it has them all and the whole, and otherwise as one.

### The form

- It starts with the typed answer, for the chosen question, or else that of the answer on show. Each
  point starts undecided, and another question clears the rulings.
- There's one form at a time, and the page asks before replacing one that you've worked on, even after
  a reload. Opening a precedent puts it aside, and "Back to the form" or the browser's Back returns to
  it.
- Keep needs a question, a letter or a digit in the words, in any alphabet, every point decided, and a
  reason wherever there's a slip or a withheld point. Any other blank reason becomes the point's usual
  one. The words may have 1,000 characters, and a reason 300.
- If anything's amiss, the browser won't save, or the stored last number is the largest there is, the
  form says so, and stays filled in.
- Keep clears the typed answer only if the form was opened from it, and you haven't changed it since,
  even to the same words.
- After a reload the form comes back, in view or put aside as it was, and says so. It has its
  question, verdicts, slips and reasons. An edit also has its answer's kept words, unless that answer
  has been changed or deleted since you pressed Edit.
- No form comes back after Keep or Discard, if it can't be read, or if the browser wouldn't hold your
  last change, though you can go on marking.
- Each tab has its own form, and a new tab has none. A duplicated tab drops its copy as soon as the
  first tab says that it's still there.

### Your kept answers

- They're in this browser alone, where every tab sees them. They're rows like any other, with their
  words exactly as typed. Open one to edit or delete it, or use "Delete all". Deleting asks first.
- Numbers run from 9001 and are never reused, and an edit keeps its number.
- An edit starts with the usual reasons blank again, so a point that you then withhold needs its own.
- If an answer is kept again during your edit, even with nothing altered, the form says that it has
  changed. If it changes again while Keep is asking about it, you're asked again. An edit that an
  older build held has no version, so it comes back as changed.
- If an answer is deleted during your edit, the form says so, and Keep gives it a new number.
- A stored answer that can't be read is counted under "My answers", and stays until you delete all.

### Out of step

A ruling with a slip is compared with others for the same question, point and slip.

- If the senior team has any, it's out of step when all of theirs went the other way. Where they went
  both ways, as in 101 and 105, the wording decides, so yours aren't compared, even with each other.
- If they have none, it's out of step when any other answer of yours has one that went the other way.
- The form has a note beside each such point, and the bar that has Keep names them all. Being out of
  step never stops you keeping an answer.

## Known limits

- Match ignores signs and order, so a wrong answer can match a full-marks sample at 100%, and 10⁵
  matches 10⁻⁵ if no number multiplies them.
- A search for "504,000 000" is read as two numbers, and one for "400" also finds your "50 400".
- Discard doesn't ask, and nor does changing the form's question.
- Words that you quote in a reason stay in a held form, even after the answer is deleted.
- A copied tab keeps its copy of the form if the first tab is asleep, or has left the page.
- A browser has no lock on its storage, so two tabs that press Keep within a few milliseconds can take
  the same number or replace the same version, and one Keep is then lost.
- A Keep that the browser refuses may use up a number.
- If an older build is still open in another tab, a reload can miss its change to an answer that has
  no version.
- There's no export. Clearing the site's data loses your answers, and starts the numbers again at
  9001.
- A link to 9001 opens the reader's own 9001.
- A number with thin spaces can break over two lines.
- In high contrast, a slip that cost a point looks like one that was let through.
- The page has been looked at only in Chromium. It hasn't been tried with a screen reader, or on a
  phone that puts a tab to sleep.

## The code

    stet prove
    stet test --scripts # the scripts in test/ need Chromium, as do some of the tests
    stet release        # writes the site to site/dist

- site/src/rules has the rules and their claims, with no vars or views. Text is read by notation.stet,
  gaps.stet and numbers.stet, on which the search, Match (wording.stet) and line_breaks.stet build.
- site/src/pack has the samples as plain text, in the format that reading.stet describes. A malformed
  one stops the build, and boundaries.expected pins each one's mark, neighbors and deciding points.
- The other files in site/src have the state, and site/src/views draws it. narrowing.stet has the
  filters, desk.stet the table, drafting.stet the form, and shelf.stet the kept answers. holding.stet
  holds the form against a reload.
- Tests are beside the code that they try, and what they share is in site/src/helpers.
- test has Node scripts for what a page test can't see: the highlights' colors, where lines break,
  whether each screen fits, speed with 500 answers, and copied or woken tabs. A verdict's color is
  checked only by eye.
- saved has the layouts of a kept answer and a held form, so that a later build can still read them.

It uses Stet's look, data_table, panes, dialog, shortcuts, tooltips and icons. These were left out:

- data_table's own search and filters, and MultiSelect. They keep their choices in a popup, while
  here every count has to be in sight, and has to come from the proved rule.
- diff_view marks every word that changed between two drafts. These are different candidates, and
  only the words that decided a point should stand out.
- tabs would hide two of the three answers on a phone, where a swipe keeps them side by side.
- storage's slot may keep copies of old text, which would outlast a deletion, and its records show a
  change before it's known to be saved.
- drafts.Autosave keeps every edit of a form, which here would include the candidate's words.
