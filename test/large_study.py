#!/usr/bin/env python3
"""Takes a large study through the built server, from joining to calling every foursome off.

Each proposal is checked against the best crossing that a plain search finds here.
"""
import csv, http.cookiejar, io, itertools, json, os, random, re, subprocess, tempfile, time
import urllib.request
from concurrent.futures import ThreadPoolExecutor
from datetime import datetime, timedelta

PAIRS = 120
URL, PASSWORD = os.environ["URL"], "a-password"


class Client:
    def __init__(self):
        cookies = urllib.request.HTTPCookieProcessor(http.cookiejar.CookieJar())
        self.opener = urllib.request.build_opener(urllib.request.ProxyHandler({}), cookies)

    def call(self, export, **arguments):
        body, headers = json.dumps(arguments).encode(), {"content-type": "application/json"}
        request = urllib.request.Request(f"{URL}/_calls/{export}", body, headers)
        return json.load(self.opener.open(request, timeout=60))


def wait_for(log_path, pattern):
    for _ in range(600):
        with open(log_path) as log:
            if found := re.search(pattern, log.read()):
                return found
        time.sleep(0.1)
    raise TimeoutError(f"the server never logged {pattern}")


def enroll(log_path, name, age):
    client, email = Client(), f"{name}@example.com"
    client.call("account/join", name=name, email=email, password=PASSWORD)
    code = wait_for(log_path, rf'to "{email}": "Your code to join"\n(?:.*\n)*?.*mail: +(\S+)\n')[1]
    client.call("account/join", name=name, email=email, password=PASSWORD, code=code)
    client.call("profiles/enroll", details={"name": name, "age": age})
    return client


def best_gap(pairs, ages):
    """Here w meets y and x meets z, so each of the four gaps is a stranger's against a friend's."""
    return min(
        max(abs(ages[stranger] - ages[friend]) for stranger, friend in [(y, x), (z, w), (w, z), (x, y)])
        for (w, x), other in itertools.combinations(pairs, 2)
        for y, z in (other, other[::-1])
    )


def run_study(log_path):
    rng = random.Random(1)
    pairs = [(f"a{n}", f"b{n}") for n in range(PAIRS)]
    ages = {name: rng.randint(18, 85) for pair in pairs for name in pair}
    with ThreadPoolExecutor(4) as threads:
        clients = dict(zip(ages, threads.map(lambda name: enroll(log_path, name, ages[name]), ages)))
    for name, friend in pairs + [pair[::-1] for pair in pairs]:
        clients[name].call("friends/ask", friend_email=f"{friend}@example.com")

    admin = Client()
    admin.call("account/sign_in", email="admin@example.com", password=PASSWORD)
    while pairs:
        overview = admin.call("pool/overview", page=1)
        assert overview["candidate_count"] == len(pairs) * (len(pairs) - 1) // 2
        best = overview["candidates"][0]["crossing"]
        assert best["largest_gap"] == best_gap(pairs, ages)
        number = admin.call("proposals/propose", seen=best)
        names = [person["name"] for person in best["people"].values()]
        for name in names:
            asked = clients[name].call("strangers/mine")["asked"]
            clients[name].call("strangers/answer", seen=asked, is_known=False)
        admin.call("proposals/confirm", number=number)
        pairs = [pair for pair in pairs if pair[0] not in names]

    rows = read_sheet(admin)
    assert sorted(row["Volunteer"] for row in rows) == sorted(ages)
    for row in rows:
        assert int(row["Age gap"]) == abs(ages[row["Friend"]] - ages[row["Stranger"]])
    book_study(admin)
    undo_study(admin, clients)


def book_study(admin):
    """Books every conversation, each as the one before it ends."""
    start = datetime(datetime.now().year + 1, 6, 1)
    for entry in admin.call("schedule/list")["entries"]:
        local = {"date": f"{start:%F}", "time": f"{start:%R}"}
        admin.call("bookings/book", seen=entry["version"], local=local)
        start += timedelta(hours=1)

    rows = read_sheet(admin)
    assert sum(row["Order"] == "Friend first" for row in rows) == len(rows) // 2
    for row in rows:
        assert row["Friend status"] == row["Stranger status"] == "Booked"
        assert (row["Friend start"] < row["Stranger start"]) == (row["Order"] == "Friend first")

    swap_study(admin)
    admin.call("bookings/cancel", seen=admin.call("schedule/list")["entries"][0]["version"])
    assert sum(entry["part"] == "to_book" for entry in admin.call("schedule/list")["entries"]) == 3


def swap_study(admin):
    """Swaps each foursome's last conversation with the next foursome's first."""
    before = admin.call("schedule/list")["entries"]
    expected = [(entry["one"], entry["other"]) for entry in before]
    for last in range(3, len(before) - 1, 4):
        admin.call("bookings/swap", seen=before[last]["version"], other_seen=before[last + 1]["version"])
        expected[last], expected[last + 1] = expected[last + 1], expected[last]

    after = admin.call("schedule/list")["entries"]
    assert [(entry["one"], entry["other"]) for entry in after] == expected
    assert [entry["start"] for entry in after] == [entry["start"] for entry in before]


def read_sheet(admin):
    sheet = admin.opener.open(f"{URL}/foursomes.csv").read().decode("utf-8-sig")
    return list(csv.DictReader(io.StringIO(sheet)))


def undo_study(admin, clients):
    """Everyone recognizes their stranger, and half of the pairs lose a friend."""
    for client in clients.values():
        client.call("strangers/answer", seen=client.call("strangers/mine")["confirmed"], is_known=True)
    disabled = {f"b{n}" for n in range(0, PAIRS, 2)}
    for row in admin.call("records/confirmed"):
        if row["name"] in disabled:
            admin.call("people/set_disabled", id=row["id"], is_disabled=True)
    assert {row["Volunteer"]: row["Warning"] for row in read_sheet(admin)} == {
        name: "Knows their stranger" + ("; Disabled" if name in disabled else "") for name in clients
    }

    for number in range(1, PAIRS // 2 + 1):
        admin.call("proposals/call_off_confirmed", number=number)
    assert read_sheet(admin) == []
    waiting = {entry["name"] for entry in admin.call("roster/list") if entry["stage"] == "waiting"}
    assert waiting == {f"{side}{n}" for side in "ab" for n in range(1, PAIRS, 2)}


with tempfile.TemporaryDirectory() as folder, open(f"{folder}/log", "w") as log:
    settings = dict(
        DATA=f"{folder}/data", SMTP="log", ADMIN_EMAIL="admin@example.com", ADMIN_PASSWORD=PASSWORD
    )
    server = subprocess.Popen([os.environ["PROGRAM"]], env=os.environ | settings, stdout=log, stderr=log)
    try:
        wait_for(log.name, r"(?m)^ready ")
        run_study(log.name)
    finally:
        server.terminate()
        server.wait()
