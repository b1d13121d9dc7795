"""Reads the key that the program prints, and says where on a page each place and its pin should be."""
import re

from pages import MAP_LEFT, MAP_TOP

ENTRY = re.compile(
    r"(?P<letter>[A-Z]): (?P<east>\S+ km \w+), (?P<north>\S+ km \w+)(, beam (?P<beam>\S+) km up)?"
    r"(, (?P<coast>\S+) km from the coast)?\n"
    r"  rain (?P<rain>.+), ground (?P<true_rain>.+): (?P<rain_mark>.+)\n"
    r"  wind (?P<wind>[^,]+)(, unwrapped (?P<unwrapped>.+))?, ground .+ of (?P<speed>.+): "
    r"(?P<wind_mark>.+)\n"
)

# These are pixels, as (down, right) from a place. A pin's box holds its disc, which is the ring with
# its halo and all that's inside it, and the rows of the plate that its letter is on.
BOX_ROWS = [[(down, right) for right in range(-4, 16)] for down in range(-11, 5)]
BOX = [pixel for line in BOX_ROWS for pixel in line]
DISC = [(down, right) for down, right in BOX if down**2 + right**2 <= 20]
RING = [(down, right) for down, right in BOX if 8 <= down**2 + right**2 <= 13]
PLATE_ROWS = [[(down, right) for down, right in line if right >= 4] for line in BOX_ROWS]
PIN = DISC + [pixel for line in PLATE_ROWS for pixel in line]


def read_key(key):
    """The caption, and an entry for each place."""
    caption, text = key.split("\n", 1)
    entries = list(ENTRY.finditer(text))
    assert "".join(entry[0] for entry in entries) == text
    return caption, entries


def signed(words):
    size = float(words.split()[0])
    return -size if words.endswith(("west", "south", "toward")) else size


def pixel_of(entry, radar):
    """A place's row and column on the page."""
    km = radar["range_km"] / 300
    return MAP_TOP + round(299.5 - signed(entry["north"]) / km), MAP_LEFT + round(299.5 + signed(entry["east"]) / km)


def around(pixels, shape):
    """The rows and columns that a shape covers, if it's drawn at each of these pixels."""
    return {(row + down, column + right) for row, column in pixels for down, right in shape}
