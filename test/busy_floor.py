#!/usr/bin/env python3
# Runs the built server with 6,000 bundles on the floor. On real threads, four sewers race to claim
# the same bundles, and three supervisors to release the same sets and to take them back. Then three
# sewers are disabled in the middle of claiming more, and the supervisors race to fill and to lower
# orders. It prints how long the largest reads take, with no orders and with 1,000 of the largest,
# and for an order that has 2,000 releases.
import collections, concurrent.futures, itertools, os, pathlib, tempfile, time, urllib.error

from helpers.server import PASSWORD, Person, invite, serving, sign_in_when_ready


def race(people, path, calls, refusal):
    """Has everyone make each call. Returns (person, arguments, result) for each that succeeds, and
    expects the rest to be refused in the given words."""
    def attempt(turn):
        arguments, person = turn
        try:
            return [(person, arguments, person.call(path, **arguments))]
        except urllib.error.HTTPError as error:
            message = error.read().decode()
            assert refusal in message, message
            return []

    with concurrent.futures.ThreadPoolExecutor(8) as threads:
        return [win for wins in threads.map(attempt, itertools.product(calls, people)) for win in wins]


def enter_bundles(boss):
    """Makes the largest entry that's allowed, in 40 sizes. Returns the first size's numbers."""
    boss.call("lots/add", code="R-1", shade="Rose", color="#c9748a")
    counts = {"cups": 9999, "bands": 9999, "straps": 9999, "copies": 50}
    cuttings = [{"lot": "R-1", "size": f"{band}B", **counts} for band in range(30, 70)]
    entries = [boss.call("bundles/enter", cutting=cutting) for cutting in cuttings]
    return [ticket["number"] for ticket in entries[0]]


def race_to_sew(sewers, numbers):
    claims = race(sewers, "sewing/start", [{"number": n} for n in numbers], "already claimed")
    assert [call["number"] for _, call, _ in claims] == numbers

    # The losers are told "Bundle 7 isn't yours" or "Bundle 7 is already finished".
    for winner, call, _ in claims:
        number = call["number"]
        finishes = race(sewers, "sewing/finish", [{"number": number, "good": 9999}], f"Bundle {number} is")
        assert [sewer for sewer, _, _ in finishes] == [winner]


def race_to_release(bosses):
    # The 50 bundles of cups make 249,975 sets, which is enough for 35 releases of 7,000.
    calls = [{"lot": "R-1", "size": "30B", "sets": 7000}] * 20
    return sorted(number for _, _, number in race(bosses, "releases/release", calls, "Only 4975"))


def race_to_take_back(bosses, releases):
    undone = race(bosses, "releases/take_back", [{"number": n} for n in releases], "already been taken back")
    assert [call["number"] for _, call, _ in undone] == list(releases)


def check_picks(boss, releases, numbers):
    """Each of the 35 standing releases has whole sets, and no piece is in two of them."""
    taken = collections.Counter()
    for release in releases:
        parts = collections.Counter()
        for line in boss.call("releases/pick_list", number=release)["lines"]:
            taken[line["bundle"]] += line["pieces"]
            parts[line["part"]] += line["pieces"]
        assert parts == {"cup": 14000, "band": 7000, "strap": 14000}, parts
    assert sum(taken.values()) == 35 * 7000 * 5
    for number in numbers:
        assert taken[number] == boss.call("sewing/ticket", number=number)["released"] <= 9999


def race_to_disable(boss, sewer, numbers):
    """The sewer claims on several threads until they're shut out. All that they got is put back."""
    person_id = next(it["id"] for it in boss.call("people/list") if it["email"] == sewer.email)

    def claim(number):
        try:
            sewer.call("sewing/start", number=number)
            return [number]
        except urllib.error.HTTPError as error:
            assert error.code in (401, 503), error.read()  # 503 is for one that had already begun.
            return []

    with concurrent.futures.ThreadPoolExecutor(4) as threads:
        claims = [threads.submit(claim, number) for number in numbers]
        assert claims[20].result()
        put_back = boss.call("people/set_disabled", id=person_id, is_disabled=True)["put_back"]
    assert sorted(put_back) == [number for it in claims for number in it.result()]
    assert boss.call("people/bundles_held", id=person_id) == []


def enter_order(boss, due, sizes):
    lines = [{"size": size, "sets": sets} for size, sets in sizes]
    return boss.call("orders/enter", new={"customer": "é" * 60, "shade": " ROSE ", "due": due, "sizes": lines})


def race_to_fill(bosses):
    """Two supervisors release a set at a time for an order, while the third lowers it from 10 to 5."""
    number = enter_order(bosses[0], "2027-03-10", [("30B", 10)])
    was = bosses[0].call("orders/sheet", number=number)["terms"]
    lowering = {"number": number, "edited": {"was": was, "now": was | {"sizes": [{"size": "30B", "sets": 5}]}}}
    calls = [{"lot": "R-1", "size": "30B", "sets": 1, "order": number}] * 6
    with concurrent.futures.ThreadPoolExecutor(2) as threads:
        releases = threads.submit(race, bosses[1:], "releases/release", calls, "needs no more")
        time.sleep(number % 5 / 1000)
        is_lowered = race(bosses[:1], "orders/change", [lowering], "already has")
    [line] = bosses[0].call("orders/progress", number=number)
    wanted = 5 if is_lowered else 10
    assert len(releases.result()) == line["progress"]["released"] == line["progress"]["wanted"] == wanted
    listed = [it["number"] for it in bosses[0].call("releases/for_order", order=number)]
    assert listed == sorted((release for _, _, release in releases.result()), reverse=True)


def check_long_list(bosses, sewer):
    """Two supervisors release 2,000 single sets for an order, and then take every other one back."""
    number = enter_order(bosses[0], "2027-03-10", [("30B", 2000)])
    calls = [{"lot": "R-1", "size": "30B", "sets": 1, "order": number}] * 1010
    made = sorted((it for _, _, it in race(bosses[1:], "releases/release", calls, "needs no more")), reverse=True)
    race_to_take_back(bosses[1:], made[::2])
    listed = timed(bosses[0], "releases/for_order", order=number)
    assert [it["number"] for it in listed] == made and len(made) == 2000
    assert [it["number"] for it in listed if it["is_taken_back"]] == made[::2]
    assert bosses[0].call("orders/progress", number=number)[0]["progress"]["released"] == 1000

    # The sewer gets the same list, without the others' names.
    for line in (line for it in listed for line in it["lines"]):
        assert line["sewer"] in ["ann", "bo", "cy", "di"]
        if line["sewer"] != sewer.name:
            del line["sewer"]
    assert timed(sewer, "releases/for_order", order=number) == listed


def check_largest_orders(boss, sewer):
    """Of 1,000 orders for 9,999 sets in each of 50 sizes, the last to be entered is due first."""
    sizes = [(f"{band}B", 9999) for band in range(30, 80)]
    numbers = [enter_order(boss, f"{3999 - i}-01-01", sizes) for i in range(1000)]
    board = timed(sewer, "board/overview")
    assert board["next"]["serves"]["number"] == numbers[-1] and board["orders"]["with_sets_to_cut"] == 1000
    assert len(timed(sewer, "board/my_work")["offers"]) == 5849
    orders = timed(sewer, "orders/open")
    assert [order["number"] for order in orders] == numbers[::-1]

    # Each size's 50 bundles of cups make 249,975 sets, but 69B has lost a bundle of straps.
    assert sum(order["total"]["share"]["waiting"] for order in orders) == 38 * 249975 + 49 * 9999 // 2
    assert len(timed(sewer, "orders/progress", number=numbers[0])) == 50
    demand = timed(boss, "releases/demand", lot="R-1", size="30B")
    assert len(demand["takers"]) == 1000
    assert sum(order["total"]["share"]["ready"] for order in orders) == demand["ready"] > 0
    timed(boss, "releases/release", lot="R-1", size="30B", sets=demand["ready"], order=numbers[0])
    assert timed(sewer, "orders/history", query={"search": "filled"})["total"] == 20


def timed(person, path, **arguments):
    start = time.monotonic()
    result = person.call(path, **arguments)
    print(f"{path}: {time.monotonic() - start:.3f} s")
    return result


def play(admin, log):
    sign_in_when_ready(admin)
    sewers = [invite(admin, log, name, "sewer") for name in ["ann", "bo", "cy", "di"]]
    bosses = [admin] + [invite(admin, log, name, "supervisor") for name in ["sue", "tam"]]
    numbers = enter_bundles(admin)
    race_to_sew(sewers, numbers)
    assert race_to_release(bosses) == list(range(1, 36))
    check_picks(admin, range(1, 36), numbers)
    race_to_take_back(bosses, range(1, 11))
    assert race_to_release(bosses) == list(range(36, 46))
    check_picks(admin, range(11, 46), numbers)
    for sewer in sewers[1:]:
        race_to_disable(bosses[1], sewer, range(151, 351))

    assert timed(admin, "board/overview")["waiting_count"] == 5850
    assert len(timed(sewers[0], "board/my_work")["offers"]) == 5850
    assert timed(admin, "bundles/list", query={"search": "straps 69b"})["total"] == 50
    admin.call("bundles/remove", number=6000)
    assert timed(admin, "bundles/removed_from", first=-2**63) == [6000]

    for _ in range(20):
        race_to_fill(bosses)
    check_largest_orders(admin, sewers[0])
    bosses[0].call("releases/take_back", number=11)  # That frees 7,000 sets.
    check_long_list(bosses, sewers[0])


with tempfile.TemporaryDirectory() as folder:
    admin, log = Person("admin"), pathlib.Path(folder, "log")
    with serving(os.environ["PROGRAM"], log, DATA=f"{folder}/data", ADMIN_EMAIL=admin.email, ADMIN_PASSWORD=PASSWORD):
        play(admin, log)
