"""Writes vibration.txt and tach.txt for a made-up run-up of the gearbox in gears.csv.

usage: python3 make_sweep.py [SECONDS [RATE]]

The input shaft goes from 800 to 2400 rpm. The third gear pair whines, and the head pair is quieter.
The housing rings at 520 Hz, and a pump hums at 700 Hz. The range pair is at nearly half the head
pair's order, so its second harmonic can't be told from the head's first. The tachometer gives 60
pulses a turn. It misses one in a hundred, and drops out for a tenth of a second.
"""
import math
import random
import sys

seconds = float(sys.argv[1]) if len(sys.argv) > 1 else 60
rate = int(sys.argv[2]) if len(sys.argv) > 2 else 8000
start, acceleration = 800 / 60, 1600 / 60 / seconds  # in turns and seconds
third = 23 / 41 * 29
tones = [(23, 0.05), (third, 0.4), (2 * third, 0.1)]  # each order and its amplitude
rng = random.Random(1)

# The housing is a two-pole filter with a Q of 25.
angle = math.tau * 520 / rate
decay = math.exp(-angle / 50)
first, second = 2 * decay * math.cos(angle), -decay * decay

with open("vibration.txt", "w") as out:
    last = before = 0
    for index in range(int(seconds * rate)):
        time = index / rate
        turns = (start + acceleration * time / 2) * time
        force = sum(size * math.sin(math.tau * order * turns) for order, size in tones)
        force += rng.gauss(0, 0.02)
        last, before = (1 - first - second) * force + first * last + second * before, last
        out.write(f"{last + 3 * math.sin(math.tau * 700 * time) + rng.gauss(0, 0.02):.5f}\n")

with open("tach.txt", "w") as out:
    for pulse in range(int((start + acceleration * seconds / 2) * seconds * 60)):
        turns = pulse / 60
        time = 2 * turns / (start + math.sqrt(start * start + 2 * acceleration * turns))
        if rng.random() > 0.01 and not 0 < time - 0.9 * seconds < 0.1:
            out.write(f"{time + rng.uniform(0, 2e-6):.7f}\n")
