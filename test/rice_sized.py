"""An invented genome of the size and layout of rice's chloroplast, for the scripts here."""
import random

LARGE_COPY, REPEAT, SMALL_COPY = 80_592, 20_799, 12_335
rng = random.Random(1)


def invent(size):
    return "".join(rng.choices("ACGT", [305, 195, 195, 305], k=size))


def other_strand(letters):
    return letters[::-1].translate(str.maketrans("ACGT", "TGCA"))


# The A at each end of the single-copy regions keeps the repeat from running on by chance.
repeat = invent(REPEAT)
genome = f"A{invent(LARGE_COPY - 2)}A{repeat}A{invent(SMALL_COPY - 2)}A{other_strand(repeat)}"
