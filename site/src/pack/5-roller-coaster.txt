question 5: Roller coaster
A 250 kg car starts from rest and drops 12 m, doing 5400 J of work against friction. Calculate its final speed to 2 significant figures, and give the unit. Take g = 9.8 N/kg.
point: Potential energy | mgh = 29 400 J | The loss of potential energy is correct.
point: Friction | Kinetic energy = their mgh − 5400 | The work against friction is subtracted.
point: Speed | v = √(2 × their energy ÷ 250), which is 13.86 | ½mv² is rearranged and worked out correctly.
point: Two figures | 14, or their speed rounded to 2 significant figures | The speed is rounded to two figures.
point: Unit | m/s | The unit is correct.

answer 501
> [1 Ep = 250 × 9.8 × 12 = 29 400]
> [2 Ek = 29 400]
> [3 v = √(2 × 29 400 ÷ 250) = 15.34] = [4 15] [5 m/s]
1 given
2 withheld left_out: Friction is ignored.
3 given carried_forward: 15.34 follows from their kinetic energy.
4 given carried_forward: Their speed is rounded correctly.
5 given

answer 502
> [1 Ep = 250 × 9.8 × 12 = 29 400]
> [2 Ek = 29 400 − 5400 = 24 000]
> [3 v = √(2 × 24 000 ÷ 250) = 13.86] = [4 14] [5 m/s]
1 given
2 given
3 given
4 given
5 given

answer 503
> [1 Ep = 250 × 9.8 × 12 = 29 400]
> [2 Ek = 29 400 − 5400 = 24 000]
> [3 v = √(2 × 24 000 ÷ 250)] = [4 13.9] [5 m/s]
1 given
2 given
3 given
4 withheld rounding: 13.9 has three significant figures.
5 given

answer 504
> [1 Ep = 250 × 9.8 × 12 = 29 400]
> [2 Ek = 29 400]
> [3 v = √(2 × 29 400 ÷ 250)] = [4 15.34]
1 given
2 withheld left_out: Friction is ignored.
3 given carried_forward: 15.34 follows from their kinetic energy.
4 withheld rounding: Two decimal places aren’t two significant figures.
5 withheld missing_unit: No unit is written.

answer 505
> [3 speed = 5400 ÷ 250] = [4 21.6]
1 withheld left_out: The potential energy isn’t found.
2 withheld left_out: Nothing is subtracted.
3 withheld wrong_method: Work over mass isn’t a speed.
4 withheld rounding: 21.6 has three significant figures.
5 withheld missing_unit: No unit is written.

answer 506
> [1 Ep = 250 × 9.8 × 12 = 29 400]
> [2 Ek = 29 400 + 5400 = 34 800]
> [3 v = √(2 × 34 800 ÷ 250) = 16.69] = [4 17] [5 m/s]
1 given
2 withheld misconception: Friction is added, as if it gave the car energy.
3 given carried_forward: 16.69 follows from their kinetic energy.
4 given carried_forward: Their speed is rounded correctly.
5 given

answer 507
> [1 mgh = 29 400 J], [2 less friction = 24 000 J]
> [3 v = 24 000 ÷ (½ × 250)] = [4 192] [5 m/s]
1 given
2 given
3 withheld left_out: 192 is v². The square root is never taken.
4 withheld rounding: 192 has three significant figures.
5 given

answer 508
> [1 mgh = 29 400 J], [2 less friction = 24 000 J]
> [3 v = 24 000 ÷ (½ × 250) = 192] = [4 190] [5 m/s]
1 given
2 given
3 withheld left_out: 192 is v². The square root is never taken.
4 given carried_forward: Their speed is rounded correctly, however unlikely it is.
5 given

answer 509
> [1 mgh = 29 400 J], [2 less friction = 24 000 J]
> [3 v² = 24 000 ÷ (½ × 250) = 192]
> v = [4 14] [5 m s⁻¹]
1 given
2 given
3 given: 14 implies the square root, so 13.86 needn’t be seen.
4 given
5 given

answer 510
> [1 GPE = 250 × 10 × 12 = 30 000]
> [2 KE = 30 000 − 5400 = 24 600]
> [3 v = √196.8 = 14.03] = [4 14] [5 m/s]
1 withheld wrong_value: g is given as 9.8. That 10 also leads to 14 doesn’t rescue the point.
2 given carried_forward: Friction is subtracted from their potential energy.
3 given carried_forward: 14.03 follows from their kinetic energy.
4 given
5 given

answer 511
> [1 GPE = 250 × 10 × 12 = 30 000]
> [2 KE = 30 000 − 5400 = 24 600]
> [3 v = √196.8] = [4 14.0] [5 m/s]
1 withheld wrong_value: g is given as 9.8, so 10 isn’t accepted.
2 given carried_forward: Friction is subtracted from their potential energy.
3 given carried_forward: The speed follows from their kinetic energy.
4 withheld rounding: The zero in 14.0 is a third significant figure.
5 given

answer 512
> [2 ½mv² = 5400]
> [3 v = √(2 × 5400 ÷ 250) = 6.57] = [4 6.6] [5 m/s]
1 withheld left_out: The potential energy isn’t found.
2 withheld wrong_value: The work against friction is taken to be the kinetic energy.
3 given carried_forward: 6.57 follows from their kinetic energy.
4 given carried_forward: Their speed is rounded correctly.
5 given

answer 513
> [2 ½mv² = 5400]
> [3 v = √(2 × 5400 ÷ 250) = 6.57] = [4 6.5] [5 m/s]
1 withheld left_out: The potential energy isn’t found.
2 withheld wrong_value: The work against friction is taken to be the kinetic energy.
3 given carried_forward: 6.57 follows from their kinetic energy.
4 withheld rounding: 6.57 is cut short, and should round up to 6.6.
5 given

answer 514
> [1 Ep = 250 × 9.8 × 12 = 29 400]
> [2 Ek = 29 400 − 5400 = 24 000]
> [3 v = √(2 × 24 000 ÷ 250) = 13.86] = [4 14]
1 given
2 given
3 given
4 given
5 withheld missing_unit: No unit is written.

answer 515
> [1 29 400] [2 − 5400 = 25 000]
> [3 v = √200 = 14.14] = [4 14] [5 m/s²]
1 given
2 withheld arithmetic: The right subtraction gives the wrong energy.
3 given carried_forward: 14.14 follows from their kinetic energy.
4 given
5 withheld wrong_unit: m/s² measures acceleration.

answer 516
> [1 29 400] [2 − 5400 = 24 000]
> [3 v = √192 = 13.86] = [4 14] [5 mps]
1 given
2 given
3 given
4 given
5 given loose_wording: “mps” isn’t standard, but is accepted as meters per second.

answer 517
> [1 29 400] [2 − 5400 = 24 000]
> [3 v = √192] = [4 13.86] [5 mph]
1 given
2 given
3 given
4 withheld rounding: Two decimal places aren’t two significant figures.
5 withheld wrong_unit: The value is in meters per second, and not miles per hour.

answer 518
> [1 mgh = 29 400 J], [2 less friction = 24 000 J]
> [3 v = 24 000 ÷ (½ × 250)] = [4 192]
1 given
2 given
3 withheld left_out: 192 is v². The square root is never taken.
4 withheld rounding: 192 has three significant figures.
5 withheld missing_unit: No unit is written for the speed.

answer 519
> [1 Ep = 250 × 9.8 × 12 = 29 400]
> [2 Ek = 29 400]
> [3 v = √(2 × 29 400 ÷ 250) = 15.34] = [4 15]
1 given
2 withheld left_out: Friction is ignored.
3 given carried_forward: 15.34 follows from their kinetic energy.
4 given carried_forward: Their speed is rounded correctly.
5 withheld missing_unit: No unit is written.
