# A pool through the summer
A library for C that models a farmhouse pool, so that a pump timer can be tried against a whole season.
