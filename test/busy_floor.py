#!/usr/bin/env python3
# Runs the built server with 6,000 bundles on the floor, while real threads race to claim the same
# bundles and to release the same sets. It prints how long the largest reads take.
import collections, concurrent.futures, json, os, subprocess, tempfile, time, uuid
import urllib.error, urllib.request

URL = os.environ["URL"]
ADMIN = {"email": "admin@example.com", "password": "a-password"}
browser = urllib.request.build_opener(urllib.request.HTTPCookieProcessor())


def call(path, **arguments):
    headers = {"content-type": "application/json", "idempotency-key": str(uuid.uuid4())}
    request = urllib.request.Request(f"{URL}/_calls/{path}", json.dumps(arguments).encode(), headers)
    with browser.open(request, timeout=60) as reply:
        return json.load(reply)


def unless_refused(words, path, **arguments):
    """Returns [the result], or [] if the call is refused in those words."""
    try:
        return [call(path, **arguments)]
    except urllib.error.HTTPError as refusal:
        message = refusal.read().decode()
        assert words in message, message
        return []


def race(work, items):
    with concurrent.futures.ThreadPoolExecutor(8) as threads:
        return [result for results in threads.map(work, items) for result in results]


def sign_in_when_ready():
    for _ in range(300):
        try:
            return call("account/sign_in", **ADMIN)
        except urllib.error.URLError:
            time.sleep(0.1)
    raise SystemExit("the server didn't start")


def enter_bundles():
    """Makes the largest entry that's allowed, in 40 sizes. Returns the first size's tickets."""
    call("lots/add", code="R-1", shade="Rose", color="#c9748a")
    counts = {"cups": 9999, "bands": 9999, "straps": 9999, "copies": 50}
    cuttings = [{"lot": "R-1", "size": f"{band}B", **counts} for band in range(30, 70)]
    return [call("bundles/enter", cutting=cutting) for cutting in cuttings][0]


def race_to_claim(numbers):
    each_four_times = [number for number in numbers for _ in range(4)]
    claims = race(lambda n: unless_refused("already claimed", "sewing/start", seen=n), each_four_times)
    assert len(claims) == len(numbers)


def race_to_release(tickets):
    # The 50 bundles of cups make 249,975 sets, which is enough for 35 releases of 7,000.
    order = {"lot": "R-1", "size": "30B", "sets": 7000}
    releases = race(lambda _: unless_refused("Only 4975", "releases/release", **order), range(60))
    assert sorted(releases) == list(range(1, 36))

    taken = collections.Counter()
    for number in releases:
        for line in call("releases/pick_list", number=number)["lines"]:
            taken[line["bundle"]] += line["pieces"]
    assert sum(taken.values()) == 35 * 7000 * 5
    assert all(taken[ticket["number"]] <= ticket["cut"] for ticket in tickets)


def timed(path, **arguments):
    start = time.monotonic()
    result = call(path, **arguments)
    print(f"{path}: {time.monotonic() - start:.3f} s")
    return result


def play():
    sign_in_when_ready()
    tickets = enter_bundles()
    race_to_claim([ticket["number"] for ticket in tickets])
    race(lambda ticket: [call("sewing/finish", number=ticket["number"], good=9999)], tickets)
    race_to_release(tickets)
    assert timed("board/overview")["waiting_count"] == 5850
    assert len(timed("board/my_work")["offers"]) == 5850
    assert timed("bundles/list", query={"search": "straps 69b"})["total"] == 50


with tempfile.TemporaryDirectory() as folder:
    settings = {"DATA": f"{folder}/data", "ADMIN_EMAIL": ADMIN["email"], "ADMIN_PASSWORD": ADMIN["password"]}
    with open(f"{folder}/log", "w") as log:
        server = subprocess.Popen([os.environ["PROGRAM"]], env=os.environ | settings, stderr=log)
        try:
            play()
        finally:
            server.terminate()
            server.wait()
