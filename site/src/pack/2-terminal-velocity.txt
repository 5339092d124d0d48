question 2: Terminal velocity
A skydiver jumps from a plane and falls without opening her parachute. Explain, in terms of forces, why she reaches a terminal velocity.
point: Speeds up at first | At first weight is greater than drag, so she accelerates | The early acceleration is tied to weight being the larger force.
point: Drag grows | Drag increases as speed increases | Growing drag is linked to growing speed.
point: Forces balance | Drag becomes equal to weight | Both forces are named, and are said to be equal.
point: No resultant | The resultant force is zero, so her velocity is constant | A zero resultant is linked to a steady speed.

answer 201
> [1 At first her weight is bigger than drag so she accelerates.] [2 Drag increases as she gets faster] [3 until it equals her weight.] [4 Then she is at terminal velocity.]
1 given
2 given
3 given
4 withheld left_out: This repeats the question, with nothing about the resultant force.

answer 202
> [1 At first her weight is bigger than drag so she accelerates.] [2 Drag increases as she falls] [3 until it equals her weight.] [4 That is terminal velocity.]
1 given
2 withheld loose_wording: “As she falls” isn’t enough. Drag has to be linked to speed.
3 given
4 withheld left_out: This repeats the question, with nothing about the resultant force.

answer 203
> [1 At first her weight is bigger than drag so she accelerates.] [2 Drag increases as she gets faster] [3 until it equals her weight.] [4 Then the resultant is zero so her velocity is constant.]
1 given
2 given
3 given
4 given

answer 204
> [1 Gravity pulls harder than the air pushes so she speeds up.] [2 More speed means more air resistance.] [3 Air resistance ends up the same as gravity] [4 so they cancel out and her speed stays the same.]
1 given loose_wording: “Gravity” is accepted for weight where it’s plainly a force.
2 given
3 given
4 given loose_wording: “Cancel out” is accepted for a zero resultant.

answer 205
> [1 Gravity pulls harder than the air pushes so she speeds up.] [2 More speed means more air resistance.] [3 Air resistance ends up the same as gravity] [4 so they cancel out and she stops.]
1 given loose_wording: “Gravity” is accepted for weight where it’s plainly a force.
2 given
3 given
4 withheld misconception: She stops accelerating, not moving. We can’t supply the missing word.

answer 206
> [1 She falls because of gravity] until [4 she can’t go any faster, which is called terminal velocity.]
1 withheld loose_wording: Falling isn’t accelerating, and no forces are compared.
2 withheld left_out: Drag isn’t mentioned.
3 withheld left_out: Only one force is named.
4 withheld left_out: The term is defined, but isn’t explained.

answer 207
> [1 She falls because of gravity.] [2 The faster she goes the more the air pushes back] until [4 she can’t go any faster.]
1 withheld loose_wording: Falling isn’t accelerating, and no forces are compared.
2 given loose_wording: “The air pushes back” is accepted for drag, and it’s linked to speed.
3 withheld left_out: The forces are never said to be equal.
4 withheld left_out: There’s nothing about the resultant force.

answer 208
> [1 Weight is the only force to begin with so she accelerates.] [2 Upthrust increases with speed] [3 until upthrust = weight.] [4 No resultant force so no acceleration.]
1 given
2 withheld misconception: Upthrust is a different force, and doesn’t depend on speed.
3 given carried_forward: The wrong name has already cost MP2. The balance is right.
4 given

answer 209
> [1 Weight is the only force to begin with so she accelerates.] [2 Friction increases with speed] [3 until friction = weight.] [4 No resultant force so no acceleration.]
1 given
2 given loose_wording: “Friction” is accepted for drag.
3 given
4 given

answer 210
> [2 As she speeds up the drag gets bigger.] Eventually [3 the forces are balanced] so [4 the resultant is 0 N and she has a steady speed.]
1 withheld left_out: She speeds up, but no force is given as the cause.
2 given
3 withheld loose_wording: “The forces” isn’t enough when weight is never named.
4 given

answer 211
> [2 As she speeds up the drag gets bigger] but her weight doesn’t. Eventually [3 the forces are balanced] so [4 the resultant is 0 N and she has a steady speed.]
1 withheld left_out: She speeds up, but no force is given as the cause.
2 given
3 given loose_wording: “The forces” is enough here, as both were named just before.
4 given

answer 212
> [1 She accelerates as weight is more than drag.] [2 Drag builds up with speed] [3 until it is equal to and then greater than her weight] [4 so she goes at a constant speed.]
1 given
2 given
3 withheld contradiction: “Equal to” is undone by “and then greater than”.
4 withheld left_out: A constant speed needs a zero resultant as its reason.

answer 213
> [1 She accelerates as weight is more than drag.] [2 Her weight gets smaller as she nears the ground] [3 until it is equal to the drag] [4 so she goes at a constant speed.]
1 given
2 withheld misconception: Her weight stays the same. It’s the drag that changes.
3 given carried_forward: The wrong cause has already cost MP2. The balance is right.
4 withheld left_out: A constant speed needs a zero resultant as its reason.

answer 214
> [1 W > D → accelerates]
> [2 v ↑ so D ↑]
> [3 D = W] → [4 ΣF = 0, a = 0]
1 given: Standard symbols are accepted, and sentences aren’t needed.
2 given
3 given
4 given

answer 215
> [2 Air resistance gets bigger the faster she goes] [3 until it equals her speed] and [4 then she stays at that speed.]
1 withheld left_out: The start of the fall isn’t explained.
2 given
3 withheld misconception: A force can’t equal a speed.
4 withheld left_out: There’s nothing about the resultant force.

answer 216
> [2 Air resistance gets bigger the faster she goes] [3 until it equals her weight] and [4 then there are no forces on her so she stays at that speed.]
1 withheld left_out: The start of the fall isn’t explained.
2 given
3 given
4 withheld contradiction: “No forces” isn’t “no resultant force”, and two were just named.

answer 217
> [2 Her parachute has a big area so there is more drag.] This slows her down [3 until drag and weight are equal] and she lands safely.
1 withheld left_out: The start of the fall isn’t explained.
2 withheld misconception: Drag is linked to area, and the parachute is closed.
3 given: The balance is right, though it’s for the wrong part of the jump.
4 withheld left_out: There’s nothing about the resultant force.

answer 218
> [1 She has lots of energy at the top so she goes fast.] [4 When the energy runs out she can’t go any faster.]
1 withheld wrong_method: The question asks for forces, and this is about energy.
2 withheld left_out: Drag isn’t mentioned.
3 withheld left_out: No force is named.
4 withheld misconception: Energy doesn’t run out, and isn’t why her speed is steady.

answer 219
> [1 Her mass is bigger than the drag so she accelerates.] [2 Drag goes up with velocity] [3 until it matches her mass.] [4 Zero net force, so constant velocity.]
1 withheld misconception: Mass isn’t a force, and isn’t accepted for weight.
2 given
3 given carried_forward: “Mass” has already cost MP1. The balance is right.
4 given

answer 220
> [1 Her mass is bigger than the drag so she accelerates.] [2 Drag goes up with velocity] [3 until it matches her mass.] [4 Zero net force, so she accelerates at a constant velocity.]
1 withheld misconception: Mass isn’t a force, and isn’t accepted for weight.
2 given
3 given carried_forward: “Mass” has already cost MP1. The balance is right.
4 withheld contradiction: She can’t both accelerate and have a constant velocity.
