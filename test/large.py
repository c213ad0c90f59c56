#!/usr/bin/env python3
"""Runs the built program on ten minutes at 51.2 kHz: thirty sweeps up and down, 31 million samples."""
import math
import os
import subprocess

RATE, SECONDS, TURNS, REPEATS = 51200, 20, 600, 30


# One cycle goes from 1200 to 2400 rpm and back in a whole number of turns, so it repeats smoothly.
def turns_at(time):
    return 20 * time + time * time if time <= 10 else TURNS - turns_at(SECONDS - time)


def time_at(turns):
    return math.sqrt(100 + turns) - 10 if turns <= 300 else SECONDS - time_at(TURNS - turns)


def sample(time):
    return math.sqrt(2) * math.sin(math.tau * 23 * turns_at(time)) + 5 * math.sin(math.tau * 700 * time)


with open("gears.csv", "w") as out:
    out.write("mesh,driver,driver_teeth,driven,driven_teeth\nhead,in,23,mid,41\nlow,mid,29,out,34\n")

with open("vibration.txt", "w") as out:
    cycle = "".join(f"{sample(index / RATE):.3f}\n" for index in range(RATE * SECONDS))
    out.writelines([cycle] * REPEATS)

with open("tach.txt", "w") as out:
    times = [time_at(pulse / 60) for pulse in range(TURNS * 60) if pulse % 100 != 50]
    out.writelines(f"{repeat * SECONDS + time:.8f}\n" for repeat in range(REPEATS) for time in times)

arguments = "analyze gears.csv --vibration vibration.txt --rate 51200 --tach tach.txt --pulses-per-rev 60"
report = subprocess.check_output([os.environ["PROGRAM"], *arguments.split()], text=True)
ranking = subprocess.check_output([os.environ["PROGRAM"], *arguments.split(), "--rank"], text=True)

with open("sources.csv", "w") as out:
    out.write("source,shaft,per_turn,harmonics\nengine,in,1/2,100\npump,in,11,100\nbearing,mid,5.42,100\n")

crowded = subprocess.check_output([os.environ["PROGRAM"], *arguments.split(), "--sources", "sources.csv"], text=True)
os.remove("vibration.txt")

assert report.startswith("Loudest whine: head, 0.0 dB"), report
assert "1069200 measured, 10800 repaired" in report and "17999 kept, 0 left out" in report, report
resonances = [line.split() for line in report.splitlines() if "fixed" in line or "possible" in line]
assert len(resonances) == 1 and abs(int(resonances[0][0]) - 700) <= 4, report

assert crowded.startswith("Loudest whine: head + engine x46 (too close to tell apart), 0.0 dB"), crowded
assert "\nCaution: head + engine x46 may not be gear whine. No window separates them.\n" in crowded, crowded

figures = report.splitlines()[0].split(", ")[1]
assert ranking == f"head: {figures}, harmonic 1\nlow: no whine\n", ranking
