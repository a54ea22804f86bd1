#!/usr/bin/env python3
"""Books a large school's whole year in one sitting, through the built server.

No night passes, so every wait is zero, and it's the rule for ties that spreads the offers evenly.
src/shares.tests plays a year in which the nights do pass.
"""
import collections, datetime, json, os, re, subprocess, tempfile, time, urllib.request, uuid

FAMILIES, WEEKS, LISTINGS = 20, 50, 200
URL, PASSWORD = os.environ["URL"].rstrip("/"), "a-long-test-password"
TOMORROW = datetime.datetime.now(datetime.timezone.utc).date() + datetime.timedelta(1)


def day(offset):
    return str(TOMORROW + datetime.timedelta(offset))


def new_client():
    opener = urllib.request.build_opener(
        urllib.request.ProxyHandler({}), urllib.request.HTTPCookieProcessor())

    def call(export, **arguments):
        headers = {"content-type": "application/json", "origin": URL,
                   "idempotency-key": str(uuid.uuid4())}
        body = json.dumps(arguments).encode()
        request = urllib.request.Request(f"{URL}/_calls/{export}", body, headers)
        return json.load(opener.open(request, timeout=30))

    return call


def signed_in(name):
    client = new_client()
    client("account/sign_in", email=f"{name}@example.com", password=PASSWORD)
    return client


def logged(log, pattern, count):
    """Waits until the log has that many matches, and returns the last."""
    for _ in range(600):
        with open(log) as file:
            found = re.findall(pattern, file.read())
        if len(found) >= count:
            return found[-1]
        time.sleep(0.05)
    raise TimeoutError(pattern)


def add_families(office, log):
    for number in range(1, FAMILIES + 1):
        name = f"family{number}"
        office("people/invite", name=name, email=f"{name}@example.com", role="family")
        code = logged(log, r"/reset#([\w.-]+)", number)
        new_client()("reset/set_password", code=code, password=PASSWORD)
        signed_in(name)("calendar/set_nights", first=day(0), last=day(364), to="available")


def offer_students(office):
    shares = collections.Counter()
    for week in range(WEEKS):
        details = {"name": "ñ" * 100, "notes": "ñ" * 500, "diets": [],
                   "arrival": day(7 * week), "departure": day(7 * week + 7)}
        for _ in range(FAMILIES // 2):
            student = office("students/add", details=details)
            proposal = office("placing/of_student", id=student)["step"]["propose"]
            offer = office("placing/make_offer", seen=proposal, hours=2)
            office("placing/give_more_time", id=offer, hours=72)
            shares[proposal["family_id"]] += 1
    return shares


def lengthen_stays(office):
    """Has each family accept its offers, and then keep its last guest for as long as it can."""
    for number in range(1, FAMILIES + 1):
        family = signed_in(f"family{number}")
        for guest in family("hosting/my_guests")["offered"]:
            family("hosting/accept", seen=guest)
        booking = {"offer_id": guest["offer_id"], "stay": guest["needs"]["stay"]}
        office("stays/ask_longer", seen=booking, leaves=day(364), hours=2)
        [request] = family("hosting/my_guests")["requested"]
        office("placing/give_more_time", id=request["offer_id"], hours=72)
        assert family("hosting/my_guests")["requested"][0]["answer_by"] > request["answer_by"]
        family("hosting/accept", seen=request)
        booked = family("hosting/my_guests")["booked"]
        assert len(booked) == WEEKS // 2
        assert booked[-1]["needs"]["stay"]["departure"] == request["needs"]["stay"]["departure"]
        assert family("history/mine")["turns"][0]["request"] == "accepted"


def list_again_and_correct(office):
    """Lists one student again many times, and then corrects them once."""
    first = office("students/list", have_left=False)[0]["id"]
    made = office("placing/of_student", id=first)["step"]["made"]
    for _ in range(LISTINGS):
        last = office("stays/list_again", seen={"offer_id": made["id"], "stay": made["stay"]},
                      leaves=day(364))
    was = office("students/one", id=last)["details"]
    office("students/update", id=last,
           change={"was": was, "now": was | {"name": "é" * 100, "notes": "é" * 500}})
    assert [it["name"] for it in office("students/linked", id=last)] == ["é" * 100] * LISTINGS
    assert office("students/one", id=first)["details"]["notes"] == "é" * 500


with tempfile.TemporaryDirectory() as folder, open(f"{folder}/log", "w") as output:
    settings = {"ADMIN_EMAIL": "admin@example.com", "ADMIN_PASSWORD": PASSWORD, "SMTP": "log"}
    server = subprocess.Popen([os.environ["PROGRAM"]], cwd=folder, env=os.environ | settings,
                              stdout=output, stderr=output)
    try:
        logged(output.name, "listening", 1)
        office = signed_in("admin")
        add_families(office, output.name)
        started = time.monotonic()
        shares = offer_students(office)
        print(f"{sum(shares.values())} offers, each given more time, took {time.monotonic() - started:.1f} s.")
        assert list(shares.values()) == [WEEKS // 2] * FAMILIES, shares
        started = time.monotonic()
        assert len(office("families/list")) == FAMILIES
        assert len(office("students/list", have_left=False)) == sum(shares.values())
        print(f"The office's two lists took {time.monotonic() - started:.3f} s.")
        started = time.monotonic()
        lengthen_stays(office)
        print(f"Accepting them, with a longer stay each, took {time.monotonic() - started:.1f} s.")
        started = time.monotonic()
        list_again_and_correct(office)
        print(f"{LISTINGS} more listings and a correction took {time.monotonic() - started:.1f} s.")
    finally:
        server.terminate()
        server.wait()
