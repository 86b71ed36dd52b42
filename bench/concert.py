"""Prints a busy concert arrangement, the load that the program is tuned on.

    python3 bench/concert.py MINUTES [SEED] > score.txt

At tempo 120, a melody in sixteenths from E4 to A6 moves mostly by steps, over a four-note chord
from A2 to C5 on every eighth. The key changes every 16 measures.
"""
import random
import sys

NAMES = "C C# D D# E F F# G G# A A# B".split()
MAJOR = [0, 2, 4, 5, 7, 9, 11]
A2, E4, C5, A6 = 45, 64, 72, 93


def name(pitch):
    return f"{NAMES[pitch % 12]}{pitch // 12 - 1}"


def next_pitch(rng, scale, pitch):
    furthest = 2 if rng.random() < 0.8 else 12
    return rng.choice([p for p in scale if 0 < abs(p - pitch) <= furthest])


def compose(minutes, seed):
    rng = random.Random(seed)
    pitch = 76
    yield "tempo 120"
    for measure in range(minutes * 30):
        key = [(7 * (measure // 16) + step) % 12 for step in MAJOR]
        scale = [p for p in range(E4, A6 + 1) if p % 12 in key]
        melody = [name(pitch := next_pitch(rng, scale, pitch)) for _ in range(16)]
        chords = []
        for _ in range(2):
            root = rng.choice([0, 0, 1, 2, 3, 3, 4, 4, 5])
            triad = [key[(root + step) % 7] for step in (0, 2, 4)]
            tones = [p for p in range(A2, C5 + 1) if p % 12 in triad]
            chords += ["+".join(map(name, sorted(rng.sample(tones, 4)))) for _ in range(4)]
        yield f"melody {4 * measure} 1/4 {' '.join(melody)}"
        yield f"accompaniment {4 * measure} 1/2 {' '.join(chords)}"


if __name__ == "__main__":
    print("\n".join(compose(int(sys.argv[1]), int(sys.argv[2]) if sys.argv[2:] else 1)))
