# Fern: two fronds that sway as they climb, with leaflets that curl toward the tip.

start -> frond -6, frond 6
wobble 4

frond 21 -> frond 5 98%, left -75, right 75
frond 21 -> frond -5 98%, left -75, right 75

left 21 -> left 11 86%, spore -70
right 21 -> right -11 86%, spore 70

spore 10 ->
