# A made-up harbor with two channels, in cells of 20 m.
chart 32 11 2000
berth Phosphates 23 3
berth Fishing 27 8

# Sand shoals the north channel, so the deepest way in is by the south.
add 1 2019-05-14 demo/2019-harbor.txt
add 2 2026-03-02 demo/2026-sand.txt
plan 2 5 5000 2025-01-01

# The north channel is dredged.
add 3 2026-11-20 demo/2026-dredged.txt
plan 2 5 5000 2025-01-01

# That survey turns out to be faulty. A narrower vessel can also reach the fishing basin.
withdraw 3
plan 2 5 1500 2025-01-01

# What would it take to give the wider vessel 11 m?
dredge 2 5 5000 2025-01-01 1100

# A pipeline crosses the south channel, so the north one has to be dredged instead.
protect 10 7
protect 10 8
protect 10 9
dredge 2 5 5000 2025-01-01 1100
