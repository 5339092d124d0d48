question 4: Gas pressure
A sealed, rigid can of gas is left in the sun and warms up. Explain, in terms of particles, why the pressure in the can increases.
point: Faster particles | The particles move faster, or gain kinetic energy | The particles are said to move faster.
point: More frequent hits | They hit the walls more often | Collisions with the walls are said to be more frequent.
point: Greater force | Each hit is harder, or the force on the walls is greater | A greater force on the walls is stated.

answer 401
> [1 The particles move faster] so [2 there are more collisions with the walls] and [3 each one has more force.]
1 given
2 withheld loose_wording: “More collisions” has no sense of rate. It needs “often” or “per second”.
3 given

answer 402
> [1 The particles move faster] so [2 there are more collisions per second with the walls] and [3 each one has more force.]
1 given
2 given
3 given

answer 403
> [1 The particles move more] so [2 there are more collisions with the walls] and [3 each one has more force.]
1 withheld loose_wording: “Move more” could mean further. It isn’t accepted for faster.
2 withheld loose_wording: “More collisions” has no sense of rate.
3 given

answer 404
> [1 The particles expand when they get hot] so they take up more room in the can.
1 withheld misconception: Particles don’t expand, and their speed isn’t mentioned.
2 withheld left_out: Collisions aren’t mentioned.
3 withheld left_out: There’s nothing about force.

answer 405
> The particles expand and [1 speed up when they get hot] so they take up more room in the can.
1 given misconception: Expanding is wrong, but it doesn’t contradict speeding up, so it’s ignored.
2 withheld left_out: Collisions aren’t mentioned.
3 withheld left_out: There’s nothing about force.

answer 406
> [1 The molecules gain kinetic energy] and [2 collide with each other more frequently.]
1 given: A gain in kinetic energy is accepted for moving faster.
2 withheld misconception: Collisions with each other don’t press on the can.
3 withheld left_out: There’s nothing about force.

answer 407
> [1 The molecules gain kinetic energy] and [2 collide with each other and the can more frequently.]
1 given: A gain in kinetic energy is accepted for moving faster.
2 given: The can is included, so “each other” is ignored.
3 withheld left_out: There’s nothing about force.

answer 408
> [1 The molecules gain energy] and [2 collide with the can more frequently.]
1 withheld loose_wording: “Energy” alone isn’t enough. It has to be kinetic.
2 given
3 withheld left_out: There’s nothing about force.

answer 409
> [1 They whizz about quicker] and [2 bash the sides more often] and [3 harder.]
1 given loose_wording: It’s informal, but plainly means faster.
2 given loose_wording: “Bash the sides” is accepted for hitting the walls.
3 given: “Harder” is accepted for a greater force.

answer 410
> [1 They vibrate quicker] and [2 hit the sides more often] and [3 harder.]
1 withheld misconception: Vibrating describes a solid, and isn’t accepted for a gas.
2 given
3 given: “Harder” is accepted for a greater force.

answer 411
> Pressure is proportional to temperature when the volume is fixed, so if T goes up then p goes up.
1 withheld wrong_method: The gas law is quoted, but the question asks about particles.
2 withheld left_out: Collisions aren’t mentioned.
3 withheld left_out: There’s nothing about force.

answer 412
> [1 Mean speed rises], so [2 the time between hits on a wall falls] and [3 the change of momentum in each hit rises.]
1 given
2 given: Less time between hits is the same as more often.
3 given: A greater change of momentum is accepted for a harder hit.

answer 413
> [1 Particles go faster] so [2 they hit the walls more often] and [3 with more pressure.]
1 given
2 given
3 withheld loose_wording: “More pressure” repeats the question, and isn’t accepted for force.

answer 414
> [1 Particles go faster] so [2 they hit the walls more often] and [3 with more of a push.]
1 given
2 given
3 given loose_wording: “Push” is accepted for force.

answer 415
> [1 Particles go faster and lose kinetic energy] so [2 they hit the walls more often] and [3 with more power.]
1 withheld contradiction: Going faster and losing kinetic energy can’t both be true.
2 given
3 withheld loose_wording: Power has its own meaning in physics, and isn’t accepted for force.

answer 416
> [1 The heat makes the particles start to move] and [2 they hit the walls], [3 which makes a force.]
1 withheld misconception: They were already moving.
2 withheld loose_wording: There’s no comparison. They have to hit more often.
3 withheld loose_wording: This explains why there’s a pressure, but not why it rises.

answer 417
> [1 The heat makes the particles start to move faster] and [2 they hit the walls], [3 which makes a force.]
1 given
2 withheld loose_wording: There’s no comparison. They have to hit more often.
3 withheld loose_wording: This explains why there’s a pressure, but not why it rises.

answer 418
> [1 The heat makes the particles move faster] and [2 they hit the walls], [3 which makes a bigger force on the same area.]
1 given
2 withheld loose_wording: There’s no comparison. They have to hit more often.
3 given
