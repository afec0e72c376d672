"""Sets up the cities whose waves are known to be the hardest to plan, for the scripts.

Each was found by a search among seeds, so any change to the order or the number of its random draws
makes another city, which is almost sure to be easy. That's why some draws are thrown away."""
import random
import uuid

from cities import COURIERS, NEIGHBORHOODS, PEOPLE, PERIODS, line_up, split
from service import call, timed


def split_among(rng, total, periods):
    return dict(zip(periods, split(rng, total, len(periods))))


def skip_draws(rng, count):
    for _ in range(count):
        rng.random()


def put_neighborhoods(rng, least_orders, spread):
    call("PUT", "/periods", {"shares": split_among(rng, 100, PERIODS)})
    for name in NEIGHBORHOODS:
        order = rng.sample(PERIODS, 6)
        rate = round(100 * least_orders * spread ** rng.random()) / 100
        form = {"orders_per_member": rate, "shares": split_among(rng, 100, order)}
        call("PUT", f"/neighborhoods/{name}", form)


def put_courier(rng, number, reach, hundredths, free_hundredths):
    order, rate = rng.sample(PERIODS, 6), rng.randint(150, 300) / 100
    shifts = split_among(rng, hundredths - free_hundredths, order)
    offer = {
        "hours": hundredths / 100,
        "orders_per_hour": rate,
        "neighborhoods": reach,
        "shifts": {period: time / 100 for period, time in shifts.items()},
    }
    call("PUT", f"/couriers/c{number}", offer)


def line_up_a_million(rng):
    skip_draws(rng, len(NEIGHBORHOODS))
    line_up((str(uuid.uuid4()), name) for name in rng.choices(NEIGHBORHOODS, k=PEOPLE))


def fill_hard_city():
    """Members order a lot, and couriers go to a few neighborhoods with nearly all of their hours in
    shifts. Returns the size of its first wave."""
    rng = random.Random(221671)
    put_neighborhoods(rng, least_orders=5, spread=10)
    for number in range(COURIERS):
        reach, hours = rng.sample(NEIGHBORHOODS, rng.randint(1, 3)), rng.randint(1, 40)
        skip_draws(rng, 1)
        put_courier(rng, number, reach, 100 * hours, int(hours * rng.random()))
    line_up_a_million(rng)
    return 4_950


def fill_hardest_city():
    """Much the same, but most couriers offer a few minutes in 25 neighborhoods, which makes each
    search for room longer. Returns the size of its first wave."""
    rng = random.Random(382)
    put_neighborhoods(rng, least_orders=3.67, spread=6)
    for number in range(COURIERS):
        if number < 1_300:
            first = rng.randint(0, 100)
            reach = rng.sample(NEIGHBORHOODS[first : first + 100], 25)
            hundredths = rng.randint(4, 12)
            free = int(0.44 * hundredths * rng.random())
        else:
            reach = rng.sample(NEIGHBORHOODS, rng.randint(1, 2))
            hundredths = rng.randint(2_400, 7_000)
            free = int(0.015 * hundredths * rng.random())
        put_courier(rng, number, reach, hundredths, free)
    line_up_a_million(rng)
    return 4_612


def next_wave():
    report = timed("GET", "/capacity")["neighborhoods"]
    return {shown["id"]: shown["next_wave"] for shown in report if shown["next_wave"] > 0}
