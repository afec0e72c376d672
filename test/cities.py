"""What the scripts share for setting up a large city."""
import itertools

from service import call

# The most that a city may have.
NEIGHBORHOODS = [f"n{number}" for number in range(200)]
COURIERS = 2_000
PEOPLE = 1_000_000
SHARES = {"breakfast": 5, "lunch": 25, "tea": 10, "dinner": 45, "late": 14, "night": 1}
PERIODS = list(SHARES)


def split(rng, total, count):
    """Cuts `total` into that many whole parts, at random."""
    cuts = [0, *sorted(rng.randint(0, total) for _ in range(count - 1)), total]
    return [after - before for before, after in zip(cuts, cuts[1:])]


def line_up(people):
    """Imports pairs of an id and a neighborhood, in batches of the largest size."""
    newcomers = ({"id": id, "neighborhood": neighborhood} for id, neighborhood in people)
    while batch := list(itertools.islice(newcomers, 2_000)):
        call("POST", "/imports", {"people": batch})
