# Coral: every arm forks, and they crowd each other.

start -> arm -10, arm 10
wobble 10

arm 24 -> arm 26 96%, arm -26 96%
arm 20 -> arm 12, arm -48 85%
arm 20 -> arm -12, arm 48 85%
