#!/usr/bin/env python3
"""Fills the built server with ten years of dinners, restarts it, and checks its heaviest calls."""
import datetime
import time
from concurrent.futures import ThreadPoolExecutor

from built_server import call, hire, running_server

DAYS = 3650
TODAY = datetime.datetime.now(datetime.timezone.utc).date()


def serve(admin, shifts, ago):
    """Each two-week spell has fish soup twice, three days apart, and the second bowl disappoints."""
    diners = shifts[ago // 14 % 2]
    dish, score = {5: ("Fish soup", 5), 2: ("Fish soup", 2)}.get(ago % 14, (f"Stew {ago % 29}", 4))
    date = str(TODAY - datetime.timedelta(ago))
    dinner = call(admin, "dinners/log", entered={"date": date, "dish": dish, "diners": list(diners)})
    return dinner, dish, score, diners.values()


def fill(admin):
    shifts = [dict(hire(admin, f"{shift}{n}", shift) for n in range(4)) for shift in "ab"]
    with ThreadPoolExecutor(4) as pool:
        dinners = list(pool.map(lambda ago: serve(admin, shifts, ago), range(1, DAYS)))
        dish_ids = {dish["name"]: dish["id"] for dish in call(admin, "reports/list")}
        ratings = [
            pool.submit(call, cookie, "ratings/rate", id=dinner, dish_id=dish_ids[dish], score=score, note="")
            for dinner, dish, score, cookies in dinners
            for cookie in cookies
        ]
        for rating in ratings:
            rating.result()


def verdict_on_soup(admin, shift):
    call(admin, "crew/change_shift", arriving=shift)
    started = time.monotonic()
    candidates = call(admin, "tonight/outlook")["candidates"]
    print(f"Tonight's advice took {time.monotonic() - started:.3f} s.")
    return next(it["verdict"] for it in candidates if it["dish"]["name"] == "Fish soup")


def timed(admin, path, **arguments):
    started = time.monotonic()
    result = call(admin, path, **arguments)
    print(f"{path} took {time.monotonic() - started:.3f} s.")
    return result


def check_a_whole_plan(admin):
    """This starts in two days, in case midnight comes meanwhile."""
    dates = [day["date"] for day in call(admin, "plan/days")][2:]
    run = {"first": dates[0], "last": dates[-1]}
    everyone = [person["id"] for person in call(admin, "crew/list")]
    timed(admin, "plan/set_expected", people=everyone, run=run)
    assert timed(admin, "stores/list", run=run)["without_dish"] == dates
    assert timed(admin, "plan/fill", run=run) == {"count": 26, "without_dish": [], "without_people": []}
    planned = [day["planned"] for day in timed(admin, "plan/days") if day["date"] in dates]
    assert len(planned) == 26 and not any(it.get("warning") for it in planned)
    stores = timed(admin, "stores/list", run=run)
    assert sum(order["portions"] for order in stores["orders"]) == 26 * 9 and stores["without_dish"] == []


def check_four_weeks_ashore(admin):
    """Adds a lunch and a supper a day that nobody rates. They've rated their own spell's 14 dinners."""
    everyone = {person["name"]: person["id"] for person in call(admin, "crew/list")}
    dates = [str(TODAY - datetime.timedelta(ago)) for ago in range(28, 0, -1)]
    for date in dates:
        for dish in ("Lunch", "Supper"):
            call(admin, "dinners/log", entered={"date": date, "dish": dish, "diners": list(everyone.values())})
    outcome = timed(admin, "ashore/take_off", person=everyone["a0"], first=dates[0], last=dates[-1])
    assert outcome["count"] == 56 and [it["reason"] for it in outcome["still_listed"]] == ["has_rated"] * 14


with running_server() as admin:
    fill(admin)
with running_server() as admin:
    assert verdict_on_soup(admin, "a") == "too_soon"
    assert verdict_on_soup(admin, "b") == "suggested"
    check_a_whole_plan(admin)
    check_four_weeks_ashore(admin)
