# Frost: straight stems, feathered at sixty degrees.
#
# "start" lists the splits that open along the inner edge of the seal, from left to right.
# "wobble" is how many degrees each branch may stray.
# "stem 20 -> stem 0, twig 60 80%" says that a stem runs for 20 (the seal is 240 deep), and then
# forks into a stem that goes straight on, and a twig that turns 60 degrees right at 80% of the size.
# If several rules have one name, the seed picks among them. Nothing after the arrow ends the branch.

start -> stem 3, stem 0, stem -3
wobble 7

stem 28 -> stem 0, twig 60, twig -60
stem 26 -> stem 0, twig 55, twig -55
stem 20 -> stem 0, twig 60
stem 20 -> stem 0, twig -60

twig 26 -> twig 0 85%, barb 55, barb -55
twig 24 -> twig 0 90%, barb 55
twig 24 -> twig 0 90%, barb -55

barb 15 -> barb 0 70%
barb 14 ->
