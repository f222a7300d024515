# Between Two Ropes

A game of double Dutch for the terminal. Build it with `stet build`, and run `tmp/main`.
