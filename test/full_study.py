#!/usr/bin/env python3
"""Runs the largest study there can be through the built server, and checks its results.

That's 500 testers, 20 add-ons and 8 segments, with prices that seldom repeat, which is the slowest
case.
"""
import json
import os
import random
import re
import subprocess
import time
import urllib.error
import urllib.request
import uuid
from concurrent.futures import ThreadPoolExecutor
from itertools import accumulate, cycle

URL = os.environ["URL"]
PASSWORD = "a-long-enough-password"
OPINIONS = ["suspicious", "bargain", "expensive", "out_of_question"]
TESTERS, ADD_ONS, MAX_CENTS = 500, 20, 5_000
SEGMENTS, MAX_PASTED = 8, 2_000


class Person:
    def __init__(self):
        self.cookie = ""

    def call(self, export, **arguments):
        headers = {
            "content-type": "application/json",
            "idempotency-key": str(uuid.uuid4()),
            "cookie": self.cookie,
            "origin": URL,
        }
        request = urllib.request.Request(f"{URL}/_calls/{export}", json.dumps(arguments).encode(), headers)
        with urllib.request.urlopen(request, timeout=60) as reply:
            if cookies := reply.headers.get_all("set-cookie"):
                self.cookie = "; ".join(cookie.split(";")[0] for cookie in cookies)
            return json.loads(reply.read() or "null")


def logged(pattern):
    """Waits for the server to log this, and returns the match."""
    for _ in range(400):
        with open("server.log") as log:
            if found := re.search(pattern, log.read(), re.DOTALL):
                return found
        time.sleep(0.05)
    raise TimeoutError(f"the server never logged {pattern}")


def new_tester(number):
    tester = Person()
    details = {"name": f"Tester {number}", "email": f"t{number}@example.com", "password": PASSWORD}
    tester.call("account/join", **details)
    code = logged(rf'to "t{number}@example\.com".*?mail: +(\w+-\w+-\w+)\n')[1]
    tester.call("account/join", **details, code=code)
    return tester


def check_fairest(fairest, panel):
    changes = [0] * (MAX_CENTS + 1)
    for suspicious, _, _, out_of_question in panel:
        changes[suspicious + 1] += 1
        changes[out_of_question] -= 1
    accepting = list(accumulate(changes))
    most = max(accepting)

    found = [cents for span in fairest["ranges"] for cents in range(span["low"], span["high"] + 1)]
    assert found == [cents for cents, count in enumerate(accepting) if count == most], fairest
    assert fairest["rejections"] == len(panel) - most, fairest


def check_finding(finding, panel):
    assert finding["answer_count"] == len(panel), finding
    check_fairest(finding["fairest"], panel)


def in_cents(listed_prices):
    return sorted([round(float(prices[opinion]) * 100) for opinion in OPINIONS] for prices in listed_prices)


def check_addresses(admin, study):
    started = time.monotonic()
    listed = admin.call("panel/get", study_id=study)["testers"]
    print(f"The panel took {time.monotonic() - started:.2f} s.")
    addresses = {tester["name"]: tester["email"] for tester in listed}
    assert addresses == {f"Tester {n}": f"t{n}@example.com" for n in range(TESTERS)}


def check_pastes(admin, study, segment):
    def labels():
        return {tester["segment"] for tester in admin.call("panel/get", study_id=study)["testers"]}

    # These are as long as an address can be.
    strangers = [f"{n}@example.com".rjust(254, "x") for n in range(MAX_PASTED - TESTERS)]
    addresses = "\n".join(strangers + [f"T{n}@example.com" for n in range(TESTERS)])
    try:
        admin.call("segments/paste", study_id=study, segment_id=segment, addresses=addresses + " one@more.com")
    except urllib.error.HTTPError as refusal:
        assert b"more than 2,000 addresses" in refusal.read()
    assert labels() == {"No segment"}

    started = time.monotonic()
    matches = admin.call("segments/paste", study_id=study, segment_id=segment, addresses=addresses)
    print(f"The paste took {time.monotonic() - started:.2f} s.")
    assert matches == {"count": TESTERS, "unmatched": strangers} and labels() == {"Segment 0"}


def check_segments(admin, study, add_ons, panels):
    segments = [admin.call("segments/add", study_id=study, name=f"Segment {n}") for n in range(SEGMENTS)]
    check_pastes(admin, study, segments[0])

    # The testers' numbers in each row of "Compare segments", by its id.
    draw = random.Random(2)
    rows = {scope: [] for scope in segments + ["none"]}
    for number in range(TESTERS):
        draw.choice(list(rows.values())).append(number)
    ids = {tester["name"]: tester["id"] for tester in admin.call("panel/get", study_id=study)["testers"]}
    for scope, numbers in rows.items():
        tester_ids = [ids[f"Tester {n}"] for n in numbers]
        admin.call("segments/move", study_id=study, segment_id=None if scope == "none" else scope, tester_ids=tester_ids)
    rows[""] = range(TESTERS)

    slowest = 0
    for (scope, numbers), add_on, chosen in zip(cycle(rows.items()), add_ons, panels):
        started = time.monotonic()
        results = admin.call("results/get", study_id=study, add_on_id=add_on, scope_id=scope)
        slowest = max(slowest, time.monotonic() - started)

        for finding, panel in zip(results["findings"], panels, strict=True):
            check_finding(finding, [panel[n] for n in numbers])
        assert in_cents(answer["prices"] for answer in results["answers"]) == sorted(chosen[n] for n in numbers)
        for tally, members in zip(results["comparison"], rows.values(), strict=True):
            assert in_cents(tally["panel"]) == sorted(chosen[n] for n in members)
            check_fairest(tally["fairest"], [chosen[n] for n in members])

    print(f"The slowest results with segments took {slowest:.2f} s.")
    assert slowest < 1


def check_bar(admin, study):
    """Copies the study's full panel to a draft, with and without a former producer."""
    draft = admin.call("studies/duplicate", id=study)
    new_tester(TESTERS)
    former = next(person["id"] for person in admin.call("people/list") if person["name"] == f"Tester {TESTERS}")
    for role in ["producer", "tester"]:
        admin.call("people/set_role", id=former, role=role)

    offered = [person["id"] for person in admin.call("panel/candidates", study_id=draft)]
    assert len(offered) == TESTERS and former not in offered
    try:
        admin.call("panel/add", study_id=draft, tester_ids=offered[1:] + [former])
    except urllib.error.HTTPError as refusal:
        assert b"was in the studio while this study was under way" in refusal.read()
    assert admin.call("panel/get", study_id=draft)["testers"] == []

    admin.call("panel/add", study_id=draft, tester_ids=offered)
    assert len(admin.call("panel/get", study_id=draft)["testers"]) == TESTERS


def check_copy(admin, study, testers):
    """Copies the study with all of its panel, and then with all of it left out."""
    def seating(study_id):
        return {tester["id"]: tester["segment"] for tester in admin.call("panel/get", study_id=study_id)["testers"]}

    def timed_copy():
        started = time.monotonic()
        copied = admin.call("copies/with_panel", id=study)
        took = time.monotonic() - started
        print(f"The copy of {copied['count']} testers took {took:.2f} s.")
        assert took < 1
        return copied

    original = seating(study)
    assert len(original) == TESTERS and len(set(original.values())) == SEGMENTS + 1
    copied = timed_copy()
    assert copied["count"] == TESTERS and copied["left_out"] == []
    assert seating(copied["study_id"]) == original == seating(study)
    findings = admin.call("results/get", study_id=copied["study_id"], add_on_id="")["findings"]
    assert [finding["answer_count"] for finding in findings] == [0] * ADD_ONS

    longest_name = "\N{GAME DIE}" * 100
    for number, tester in enumerate(testers):
        tester.call("account/rename", change={"was": f"Tester {number}", "now": longest_name})
    for tester_id in original:
        admin.call("people/set_disabled", id=tester_id, is_disabled=True)
    copied = timed_copy()
    assert copied["count"] == 0 and seating(copied["study_id"]) == {}
    assert sorted(person["id"] for person in copied["left_out"]) == sorted(original)
    assert {(person["name"], person["reason"]) for person in copied["left_out"]} == {(longest_name, "disabled")}


def run_study():
    admin = Person()
    admin.call("account/sign_in", email="admin@example.com", password=PASSWORD)
    study = admin.call("studies/create", details={"game": "Vale", "title": "Everything"})
    add_ons = [admin.call("add_ons/add", study_id=study, details={"name": f"No. {n}"}) for n in range(ADD_ONS)]
    seen = {"add_ons": admin.call("studies/get", id=study)["add_ons"], "currency": "usd"}
    admin.call("stages/open", id=study, seen=seen)
    admin.call("links/switch", study_id=study, is_on=True)
    code = admin.call("panel/get", study_id=study)["join_code"]

    draw = random.Random(1)
    panels = [[sorted(draw.sample(range(MAX_CENTS), 4)) for _ in range(TESTERS)] for _ in add_ons]

    def take_part(number):
        tester = new_tester(number)
        tester.call("links/join", study_id=study, code=code)
        for add_on, panel in zip(add_ons, panels):
            prices = {opinion: cents / 100 for opinion, cents in zip(OPINIONS, panel[number])}
            tester.call("answers/give", study_id=study, add_on_id=add_on, change={"was": None, "now": prices})
        return tester

    with ThreadPoolExecutor(4) as pool:
        testers = list(pool.map(take_part, range(TESTERS)))

    started = time.monotonic()
    findings = admin.call("results/get", study_id=study, add_on_id="")["findings"]
    print(f"The results took {time.monotonic() - started:.2f} s.")
    for finding, panel in zip(findings, panels, strict=True):
        check_finding(finding, panel)

    check_addresses(admin, study)
    check_segments(admin, study, add_ons, panels)
    check_bar(admin, study)
    check_copy(admin, study, testers)


settings = {
    "ADMIN_EMAIL": "admin@example.com",
    "ADMIN_PASSWORD": PASSWORD,
    "SMTP": "log",
}
with open("server.log", "w") as output:
    server = subprocess.Popen([os.environ["PROGRAM"]], env=os.environ | settings, stdout=output, stderr=output)
try:
    logged("listening")
    run_study()
finally:
    server.terminate()
    server.wait()
