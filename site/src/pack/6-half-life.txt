question 6: Half-life
A detector beside a radioactive source reads 500 counts per minute. After 18 hours it reads 80. The background is 20 counts per minute. Determine the source’s half-life.
point: Background | Both readings are corrected, to 480 and 60 | The background is taken from both readings.
point: Halvings | 3 half-lives, or the number that fits their readings | Three halvings are counted.
point: Half-life | 6 hours, or 18 hours ÷ their halvings, with a unit | The half-life is correct, and has its unit.

answer 601
> [1 500 − 20 = 480, 80 − 20 = 60]
> [2 480 → 240 → 120 → 60 is 4 half-lives]
> [3 18 ÷ 4 = 4.5 hours]
1 given
2 withheld wrong_method: The readings are counted, and not the steps between them.
3 given carried_forward: 4.5 hours follows from their four half-lives.

answer 602
> [1 500 − 20 = 480, 80 − 20 = 60]
> [2 480 → 240 → 120 → 60 is 3 half-lives]
> [3 18 ÷ 3 = 6 hours]
1 given
2 given
3 given

answer 603
> [1 500 − 20 = 480, 80 − 20 = 60]
> [2 480 → 240 → 120 → 60 is 3 half-lives]
> [3 18 ÷ 3 = 6]
1 given
2 given
3 withheld missing_unit: The question has both minutes and hours, so a bare 6 could be either.

answer 604
> [2 500 → 250 → 125 → 62.5, so about 3]
> [3 18 ÷ 3 = 6 hours]
1 withheld left_out: The background is ignored, though the answer happens to be right.
2 given carried_forward: Three is the nearest whole number for their readings.
3 given

answer 605
> [3 Half of 18 hours is 9 hours]
1 withheld left_out: The background is ignored.
2 withheld left_out: The readings aren’t used.
3 withheld misconception: A half-life isn’t half of the time taken.

answer 606
> [1 480 and 60]
> [2 60/480 = 1/8 = (½)³]
> [3 half-life = 360 minutes]
1 given
2 given: The power of 3 shows three halvings.
3 given: 360 minutes is 6 hours, and any unit of time is accepted.

answer 607
> [1 480 and 60]
> [2 60/480 = 1/8 so 8 half-lives]
> [3 half-life = 18 ÷ 8 = 2.25 h = 2 h 25 min]
1 given
2 withheld misconception: An eighth is left after three half-lives, and not eight.
3 given conversion: 2.25 h follows from their 8. The wrong conversion after it is ignored.

answer 608
> [1 480 and 60]
> [2 60/480 = 1/8 so 8 half-lives]
> [3 half-life = 18 ÷ 8 = 2 h 25 min]
1 given
2 withheld misconception: An eighth is left after three half-lives, and not eight.
3 withheld conversion: Their division gives 2 h 15 min, and 2.25 h is never seen.

answer 609
> [2 500 − 80 = 420]
> [3 420 ÷ 18 = 23 per hour]
1 withheld left_out: The background is ignored.
2 withheld wrong_method: The decay is treated as a steady fall.
3 withheld: This is a rate, and nothing is carried forward from a wrong method.

answer 610
> [1 480 − 60] [2 = 420]
> [3 420 ÷ 18 = 23 per hour]
1 given: Both corrected readings are seen, though they’re then misused.
2 withheld wrong_method: The decay is treated as a steady fall.
3 withheld: This is a rate, and nothing is carried forward from a wrong method.

answer 611
> [2 n = ln(500/80) ÷ ln 2 = 2.64]
> [3 18 ÷ 2.64 = 6.8 hours]
1 withheld left_out: The background is ignored.
2 given carried_forward: 2.64 fits their readings, and logarithms are a valid method.
3 given carried_forward: 6.8 hours follows from their 2.64.

answer 612
> n = ln[1 (480/60)] ÷ ln 2 = [2 3]
> [3 18 hours ÷ 3 = 6]
1 given
2 given: Logarithms are a valid method.
3 given missing_unit: The 6 is bare, but “hours” on the same line leaves no doubt.

answer 613
> [2 500 → 250 → 125 → 62.5, so about 3]
> [3 18 ÷ 3 = 6 minutes]
1 withheld left_out: The background is ignored.
2 given carried_forward: Three is the nearest whole number for their readings.
3 withheld wrong_unit: The 18 is in hours, so the 6 is too.

answer 614
> [1 500 − 20 = 480, 80 − 20 = 60]
> [2 480 → 240 → 120 → 60 is 4 half-lives]
> [3 18 ÷ 4 = 4.2 hours]
1 given
2 withheld wrong_method: The readings are counted, and not the steps between them.
3 withheld arithmetic: Their division gives 4.5. The remainder is written as a decimal.

answer 615
> [1 500 + 20 = 520, 80 + 20 = 100]
> [2 520 → 260 → 130 → 65 is about 2.4 half-lives]
> [3 18 ÷ 2.4 = 7.5 hours]
1 withheld misconception: The background is added, though the readings already include it.
2 given carried_forward: 2.4 fits their readings.
3 given carried_forward: 7.5 hours follows from their 2.4.
