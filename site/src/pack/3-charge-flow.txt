question 3: Charge flow
A 6.0 V battery is connected across a 1.2 kΩ resistor for 5.0 minutes. Calculate the charge that flows through the resistor, and give the unit.
point: Current | I = 6.0 ÷ 1200 = 0.005 A | The current is correct.
point: Time in seconds | t = 300 s, seen or implied | The time is converted to 300 s.
point: Charge | 1.5, or their current × their time | Q = It is used, and the value is correct.
point: Unit | C, or a unit of charge that suits their value | The charge is given in coulombs.

answer 301
> [1 I = 6 ÷ 1.2 = 5 A]
> [2 t = 5 × 60 = 300 s]
> [3 Q = 5 × 300 = 1500] [4 C]
1 withheld conversion: Kilohms are used as if they were ohms.
2 given
3 given carried_forward: 1500 follows from their current.
4 given

answer 302
> [1 I = 6 ÷ 1200 = 0.005 A]
> [2 t = 5 × 60 = 300 s]
> [3 Q = 0.005 × 300 = 1.5] [4 C]
1 given
2 given
3 given
4 given

answer 303
> [1 I = 6 ÷ 1.2 = 5 A]
> [2 t = 5]
> [3 Q = 5 × 5 = 25] [4 C]
1 withheld conversion: Kilohms are used as if they were ohms.
2 withheld conversion: The time is left in minutes.
3 given carried_forward: 25 follows from their current and their time.
4 given

answer 304
> [1 I = 6 ÷ 1200 = 0.005 A]
> [2 t = 5 × 60 = 300 s]
> [3 Q = 0.005 × 300 = 1.5]
1 given
2 given
3 given
4 withheld missing_unit: Units in the working don’t stand in for the unit of charge.

answer 305
> [1 I = 6 ÷ 1.2 = 5 mA]
> [2 t = 5 × 60 = 300 s]
> [3 Q = 5 × 300 = 1500] [4 mC]
1 given: Volts over kilohms give milliamps, and the candidate says so.
2 given
3 given: 1500 mC is 1.5 C.
4 given: Millicoulombs suit the value.

answer 306
> [3 Q = 6 × 1.2 × 5 = 36]
1 withheld left_out: No current is found.
2 withheld conversion: The time is left in minutes.
3 withheld wrong_method: The three numbers are just multiplied together.
4 withheld missing_unit: No unit is written.

answer 307
> [1 I = 6 ÷ 1200 = 0.005 A]
> [2 t = 5]
> [3 Q = 0.005 × 5 = 0.025] [4 C]
1 given
2 withheld conversion: The time is left in minutes.
3 given carried_forward: 0.025 follows from their time.
4 given

answer 308
> [2 5 min = 300 s]
> [3 Q = V × t = 6 × 300 = 1800] [4 C]
1 withheld left_out: No current is found.
2 given
3 withheld wrong_method: Q = Vt is the wrong equation, so nothing is carried forward.
4 given

answer 309
> [2 5 min = 300 s], [1 I = 6]
> [3 Q = I × t = 6 × 300 = 1800] [4 C]
1 withheld wrong_value: The voltage is taken to be the current.
2 given
3 given carried_forward: 6 is labeled as the current, so Q = It is used correctly.
4 given

answer 310
> [1 I = 6 ÷ 1.2 = 5 A]
> [2 t = 5]
> [3 Q = 5 × 5 = 25]
1 withheld conversion: Kilohms are used as if they were ohms.
2 withheld conversion: The time is left in minutes.
3 given carried_forward: 25 follows from their current and their time.
4 withheld missing_unit: No unit is written for the charge.

answer 311
> [1 current = 6/1200 = 0.005]
> charge = 0.005 × [2 300] = [3 1.5] [4 Q]
1 given missing_unit: A step on the way needs no unit.
2 given
3 given
4 withheld wrong_unit: Q is the symbol for charge, and not its unit.

answer 312
> [1 current = 6/1200 = 0.005]
> charge = 0.005 × [2 300] = [3 1.5] [4 A s]
1 given missing_unit: A step on the way needs no unit.
2 given
3 given
4 given: An amp second is a coulomb.

answer 313
> [1 current = 1200/6 = 200]
> charge = 200 × [2 300] = [3 60 000] [4 A/s]
1 withheld wrong_method: V = IR is rearranged upside down.
2 given
3 given carried_forward: 60 000 follows from their current, however unlikely it is.
4 withheld wrong_unit: A s would do, but A/s isn’t a charge.

answer 314
> [1 I = V/R = 6/1200 = 0.005 A]
1 given
2 withheld left_out: The time isn’t used.
3 withheld left_out: The answer stops at the current.
4 withheld left_out: There’s no charge to give a unit to.

answer 315
> [1 I = V/R = 6/1200 = 0.005 A]
> Q = I/t = 0.005/[2 300] = [3 1.7 × 10⁻⁵] [4 C]
1 given
2 given: 300 is seen, though it’s in a wrong equation.
3 withheld wrong_method: The current is divided by the time.
4 given

answer 316
> [1 I = 6 ÷ 1200 = 0.005] ≈ 0.01 A
> [2 t = 300 s]
> [3 Q = 0.01 × 300 = 3] [4 C]
1 given: 0.005 is seen before it’s rounded.
2 given
3 withheld rounding: Rounding partway through has doubled the answer.
4 given

answer 317
> [2 5 min = 300 s]
> [3 Q = V × t = 6 × 300 = 1800] [4 J]
1 withheld left_out: No current is found.
2 given
3 withheld wrong_method: Q = Vt is the wrong equation, so nothing is carried forward.
4 withheld wrong_unit: The joule measures energy.

answer 318
> [1 I = 6 ÷ 1200 = 0.05 A]
> [2 t = 5 × 60 = 300 s]
> [3 Q = 0.05 × 300 = 15]
1 withheld arithmetic: The right division gives a value ten times too large.
2 given
3 given carried_forward: 15 follows from their current.
4 withheld missing_unit: No unit is written for the charge.

answer 319
> [1 I = 5 mA], [2 t = 300 s]
> [3 Q = 1.5] [4 coulombs (or volts)]
1 given
2 given
3 given
4 withheld contradiction: A right unit and a wrong one are offered, and we don’t choose.

answer 320
> [3 Q = 6 × 1.2 × 5 = 36] [4 coulombs]
1 withheld left_out: No current is found.
2 withheld conversion: The time is left in minutes.
3 withheld wrong_method: The three numbers are just multiplied together.
4 given: The unit point stands alone, so any attempt at a charge in C earns it.
