"""Sets up the cities whose waves are known to be the hardest to plan, for the scripts."""
import random
import uuid

from service import call, timed

NEIGHBORHOODS = [f"n{number}" for number in range(200)]
PERIODS = ["breakfast", "lunch", "tea", "dinner", "late", "night"]


def split(rng, total, periods):
    cuts = [0, *sorted(rng.randint(0, total) for _ in range(5)), total]
    return {period: after - before for period, before, after in zip(periods, cuts, cuts[1:])}


def put_neighborhoods(rng, least_orders, spread):
    call("PUT", "/periods", {"shares": split(rng, 100, PERIODS)})
    for name in NEIGHBORHOODS:
        order = rng.sample(PERIODS, 6)
        rate = round(100 * least_orders * spread ** rng.random()) / 100
        form = {"orders_per_member": rate, "shares": split(rng, 100, order)}
        call("PUT", f"/neighborhoods/{name}", form)


def put_courier(rng, number, reach, hundredths, free_hundredths):
    order, rate = rng.sample(PERIODS, 6), rng.randint(150, 300) / 100
    shifts = split(rng, hundredths - free_hundredths, order)
    offer = {
        "hours": hundredths / 100,
        "orders_per_hour": rate,
        "neighborhoods": reach,
        "shifts": {period: time / 100 for period, time in shifts.items()},
    }
    call("PUT", f"/couriers/c{number}", offer)


def line_up_a_million(rng):
    weights = [rng.random() ** 0 for _ in NEIGHBORHOODS]  # equal, but drawn as REVIEWS.md does
    places = rng.choices(NEIGHBORHOODS, weights, k=1_000_000)
    for at in range(0, len(places), 2_000):
        people = [{"id": str(uuid.uuid4()), "neighborhood": it} for it in places[at : at + 2_000]]
        call("POST", "/imports", {"people": people})


def fill_reviewed_city():
    """The city of the script in REVIEWS.md. Returns the size of its first wave."""
    rng = random.Random(221671)
    put_neighborhoods(rng, least_orders=5, spread=10)
    for number in range(2_000):
        reach, hours = rng.sample(NEIGHBORHOODS, rng.randint(1, 3)), rng.randint(1, 40)
        rng.random()  # This draw is thrown away, which keeps the city as it was found.
        put_courier(rng, number, reach, 100 * hours, int(hours * rng.random()))
    line_up_a_million(rng)
    return 4_950


def fill_hardest_city():
    """Much the same, but most couriers offer a few minutes in 25 neighborhoods, which makes each
    search for room longer. Returns the size of its first wave."""
    rng = random.Random(382)
    put_neighborhoods(rng, least_orders=3.67, spread=6)
    for number in range(2_000):
        if number < 1_300:
            first = rng.randint(0, 100)
            reach = rng.sample(NEIGHBORHOODS[first : first + 100], 25)
            hundredths = rng.randint(4, 12)
            free = int(0.44 * hundredths * rng.random())
        else:
            reach = rng.sample(NEIGHBORHOODS, rng.randint(1, 2))
            hundredths = rng.randint(2_400, 7_000)
            free = int(0.015 * hundredths * rng.random())
        put_courier(rng, number, reach, hundredths, free)
    line_up_a_million(rng)
    return 4_612


def next_wave():
    report = timed("GET", "/capacity")["neighborhoods"]
    return {shown["id"]: shown["next_wave"] for shown in report if shown["next_wave"] > 0}
