// Models a swimming pool for a C program that keeps the clock, the sensors and the relays.
