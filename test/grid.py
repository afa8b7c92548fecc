"""A rough grid with 300 km of trails, for the scripts in this folder."""

SIDE = 40


def make_junctions(rng):
    """Returns each junction's position in meters, by its column and row."""
    return {
        (i, j): (100 * i + rng.randint(-30, 30), 100 * j + rng.randint(-30, 30))
        for i in range(SIDE)
        for j in range(SIDE)
    }


def trails(junctions):
    """Yields each trail's name, and the positions of the junctions along it."""
    for i in range(SIDE):
        yield f"Row {i}", [junctions[j, i] for j in range(SIDE)]
        yield f"Column {i}", [junctions[i, j] for j in range(SIDE)]
