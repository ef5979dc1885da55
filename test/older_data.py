#!/usr/bin/env python3
"""Opens data that commit ae682d6 saved, with names that can't be given any more.

Each person in PEOPLE signs in as KEY@example.com. Each dish in DISHES has one dinner, on that day of
January 2020, which Liv and the blank shipmate ate. Liv gave it the score, and its name as her note.
"""
import tarfile
from pathlib import Path

from built_server import call, running_server, sign_in

PEOPLE = {
    "admin": "Admin",
    "liv": "Liv",
    "blank": "\u00ad",
    "braille": "Liv\u2800",
    "turned": "\u202eviL",
    "straight": "O'Neil",
    "curly": "O’Neil",
}
DISHES = {
    "Shepherd's pie": (1, 5),
    "Shepherd’s pie": (2, 4),
    "Cod": (3, 3),
    "Cod\u2800": (4, 2),
    "\u202edoC": (5, 1),
    "\u00ad": (6, 5),
}


def dishes(admin):
    return {dish["name"]: dish for dish in call(admin, "reports/list")}


def check_all_is_as_it_was(admin, ids):
    assert {it["id"]: it["name"] for it in call(admin, "crew/list")} == {ids[key]: PEOPLE[key] for key in PEOPLE}
    assert {name: dish["times_served"] for name, dish in dishes(admin).items()} == dict.fromkeys(DISHES, 1)
    for name, (day, score) in DISHES.items():
        [remark] = call(admin, "reports/one", id=dishes(admin)[name]["id"])["remarks"]
        assert (remark["date"], remark["score"], remark["note"]) == (f"2020-01-0{day}", score, name)
        assert call(admin, "dinners/details", id=remark["id"][0])["diners"] == [ids["liv"], ids["blank"]]


def check_each_spelling_finds_its_own_dish(admin, ids):
    pies = [(pie.upper().replace(" ", "  "), pie) for pie in DISHES if "pie" in pie]
    for day, (typed, name) in enumerate([(name, name) for name in DISHES] + pies, start=10):
        entered = {"date": f"2020-01-{day}", "dish": typed, "diners": [ids["liv"]]}
        dinner = call(admin, "dinners/log", entered=entered)
        saved = call(admin, "dinners/details", id=dinner)
        assert saved["dish"] == name
        corrected = {**saved, "diners": list(ids.values())}
        assert call(admin, "dinners/correct", id=dinner, change={"was": saved, "now": corrected}) == corrected
    for name, dish in dishes(admin).items():
        assert call(admin, "dishes/rename", id=dish["id"], name={"was": name, "now": name}) == name
        call(admin, "dishes/set_retired", id=dish["id"], is_retired=True)
    assert dishes(admin).keys() == DISHES.keys()


def check_everyone_can_go_on(admin, ids):
    for key, name in PEOPLE.items():
        call(admin, "crew/set_aboard", id=ids[key], is_aboard=True)
        own = sign_in(f"{key}@example.com")
        for new_name in (name, f"Sailor {key}"):
            assert call(own, "account/rename", name={"was": name, "now": new_name}) == new_name


with tarfile.open(Path(__file__).with_name("older_data.tar.gz")) as archive:
    Path("data").mkdir(mode=0o700)
    for member in archive:
        Path("data", member.name).write_bytes(archive.extractfile(member).read())
with running_server() as admin:
    ids = {person["email"].split("@")[0]: person["id"] for person in call(admin, "people/list")}
    check_all_is_as_it_was(admin, ids)
    check_each_spelling_finds_its_own_dish(admin, ids)
    check_everyone_can_go_on(admin, ids)
