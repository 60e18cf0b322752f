# Lightning: long jagged bolts that throw off sparks.

start -> zig 20, zag -20, zig 15
wobble 14

zig 30 -> zag -45
zig 24 -> zag -45, spark 35 80%
zig 26 -> zag -50, zig 25 80%
zag 30 -> zig 45
zag 24 -> zig 45, spark -35 80%
zag 26 -> zig 50, zag -25 80%

spark 24 -> spark 30 80%, spark -35 70%
spark 22 -> spark -25 85%
