#!/usr/bin/env python3
"""Gives the built server years of releases and its largest page, and prints how long calls take."""
import contextlib
import datetime
import json
import os
import subprocess
import time
import urllib.error
import urllib.request
import uuid

PAGES, RELEASED, SCHEDULED, DRAFTS = 100, 300, 20, 15
URL = os.environ["URL"].rstrip("/")
team = urllib.request.build_opener(urllib.request.HTTPCookieProcessor())


def call(export, **arguments):
    headers = {"Content-Type": "application/json", "Idempotency-Key": str(uuid.uuid4()), "Origin": URL}
    request = urllib.request.Request(f"{URL}/_calls/{export}", json.dumps(arguments).encode(), headers)
    with team.open(request, timeout=60) as reply:
        return json.loads(reply.read() or "null")


def visit(address):
    try:
        with urllib.request.urlopen(URL + address, timeout=60) as reply:
            return reply.status
    except urllib.error.URLError:
        return None


def write(bundle, address, body):
    was = call("editor/open", id=bundle, address=address)["content"]
    call("changes/save_page", id=bundle, address=address, content={"was": was, "now": {**was, "body": body}})


def decide(export, bundle, **arguments):
    seen = call("review/of", id=bundle)["summary"]["revision"]
    call(f"releases/{export}", seen=seen, others=[], **arguments)


def editing_three_pages(number):
    bundle = call("bundles/create", details={"name": f"Bundle {number}"})
    lines = [f"Edition {number}. {'Some words. ' * 20}[More](/p{(number + n) % PAGES})" for n in range(10)]
    for page in range(3 * number, 3 * number + 3):
        write(bundle, f"/p{page % PAGES}", "\n".join(lines))
    return bundle


def fill():
    first = call("bundles/create", details={"name": "First"})
    for address in ["/long"] + [f"/p{n}" for n in range(PAGES)]:
        call("changes/add_page", id=first, address=address, title="A page")
    for body in ["[" * 20_000, "[a](/p1)" * 2_500, "🍵" * 20_000, "🌱" * 20_000]:
        write(first, "/long", body)
    decide("release_now", first)

    for number in range(RELEASED):
        decide("release_now", editing_three_pages(number))
    for number in range(SCHEDULED):
        at = datetime.datetime.now(datetime.timezone.utc) + datetime.timedelta(days=number + 1)
        decide("schedule", editing_three_pages(RELEASED + number), at=at.isoformat())
    for number in range(DRAFTS):
        editing_three_pages(RELEASED + SCHEDULED + number)


def timed(export, **arguments):
    start = time.monotonic()
    result = call(export, **arguments)
    print(f"{export}: {1000 * (time.monotonic() - start):.0f} ms")
    return result


def first_words(address):
    return timed("website/read", address=address)["article"]["blocks"][0]["spans"][0]["text"]


def check():
    overview = timed("overview/get")
    assert overview["page_count"] == PAGES + 1
    assert (len(overview["releases"]), len(overview["unscheduled"])) == (SCHEDULED, DRAFTS)
    assert timed("preview/get", address="/p0", at="9999-01-01T00:00:00Z", drafts=[])["problems"] == []
    assert first_words("/long") == "🌱" * 20_000

    # Bundle 266 was the last to release this page, and bundle 300 is scheduled to.
    assert first_words("/p0").startswith("Edition 266.")


def check_ties():
    """Rewrites every page twice more, each time from the versions that are waiting."""
    ids = []
    for name, days, longest in [("Sale", 50, "🍵" * 20_000), ("Hours", 60, "🌿" * 20_000)]:
        at = in_days(days)
        ids.append(call("bundles/create", details={"name": name, "aiming_for": at}))
        write(ids[-1], "/long", longest)
        for page in range(PAGES):
            write(ids[-1], f"/p{page}", name)
        decide("schedule", ids[-1], at=at)

    assert len(timed("releases/foresee", ids=ids[:1], timing="canceled")["broken_ties"]) == PAGES + 1
    assert timed("releases/foresee", ids=ids, timing="canceled")["broken_ties"] == []

    # Sale rewrote the scheduled bundles' lines, so Hours builds on those too.
    ties = [[tie["earlier"]["name"] for tie in page["ties"]] for page in timed("review/of", id=ids[1])["differences"]]
    assert all(names[0] == "Sale" for names in ties)
    assert sorted(map(len, ties)) == [1] * (PAGES + 1 - 3 * SCHEDULED) + [2] * 3 * SCHEDULED
    assert timed("editor/open", id=ids[1], address="/long")["ties"][0]["earlier"]["name"] == "Sale"
    try:
        decide("cancel", ids[0])
        raise AssertionError("Sale was canceled")
    except urllib.error.HTTPError as refusal:
        assert "/long in “Hours” builds on “Sale”" in refusal.read().decode()


def check_copying(original, days):
    """Copies a waiting page, and then the copy, and returns the last one as the editor gets it."""
    bundle = call("bundles/create", details={"name": "Copies", "aiming_for": in_days(days)})
    timed("changes/add_page", id=bundle, address="/copy", title="A copy", copy_from=original)
    decide("schedule", bundle, at=in_days(days))
    timed("changes/add_page", id=bundle, address="/" + "c" * 199, title="🍵" * 120, copy_from="/copy")
    last = call("editor/open", id=bundle, address="/" + "c" * 199)
    assert last["content"]["body"] == call("editor/open", id=bundle, address=original)["content"]["body"]
    return last


def in_days(days):
    return (datetime.datetime.now(datetime.timezone.utc) + datetime.timedelta(days=days)).isoformat()


def carrying(export, bundle, timing):
    outline = timed("releases/foresee", ids=[bundle], timing=timing, is_carrying=True)["carry"]
    seen = call("review/of", id=bundle)["summary"]["revision"]
    timed(f"releases/{export}", seen=seen, others=[], carry=outline["stamp"])
    return len(outline["carried"]), len(outline["left"])


def check_combining():
    """Carries a fix through a long chain of full pages, and settles thousands of conflicts."""
    lines = [f"{n:04}" for n in range(3_900)]
    starts = {"/chain": "\n".join(lines), "/alike": "a\n" * 9_000, "/clash": "\n".join(lines)}
    first = call("bundles/create", details={"name": "Lines"})
    for address, body in starts.items():
        call("changes/add_page", id=first, address=address, title="A page")
        write(first, address, body)
    decide("release_now", first)

    chain = []
    for week in range(60):
        chain.append(call("bundles/create", details={"name": f"Week {week}", "aiming_for": in_days(100 + week)}))
        lines[week] += "!"
        write(chain[-1], "/chain", "\n".join(lines))
        if week == 0:
            write(chain[0], "/alike", "b\n" + "a\n\n" * 5_999 + "a")
            write(chain[0], "/clash", "\n".join(f"{n:04x}"[::-1].upper() + "x" for n in range(3_300)))
        decide("schedule", chain[-1], at=in_days(100 + week))

    fix = call("bundles/create", details={"name": "Fix"})
    write(fix, "/chain", starts["/chain"] + "\nFixed")
    write(fix, "/alike", starts["/alike"] + "c")
    write(fix, "/clash", "\n".join(f"y{n:03x}" for n in range(3_900)))
    assert carrying("release_now", fix, "now") == (61, 1)
    assert carrying("cancel", chain[0], "canceled") == (59, 0)
    last = timed("editor/open", id=chain[-1], address="/chain")
    assert last["content"]["body"] == "\n".join(["0000"] + lines[1:] + ["Fixed"]) and len(last["ties"]) == 58

    page = {"id": chain[0], "address": "/clash"}
    shown = timed("updates/compare", **page, answers=[])
    timed("updates/save", **page, shown=shown["stamp"], answers=["take_incoming"] * len(shown["conflicts"]))
    assert call("editor/open", **page)["content"]["body"].startswith("y000\ny001")


def check_price_list():
    """Raises each price on a full list to its neighbor's, and then ends that with a like page."""
    def prices(rise, note_at=None):
        return "\n".join(f"# {n}\n" + "Nuts\n" * (n == note_at) + f"${n + rise}" for n in range(1_600))

    first = call("bundles/create", details={"name": "List"})
    call("changes/add_page", id=first, address="/prices", title="A page")
    write(first, "/prices", prices(0))
    decide("release_now", first)

    launch, fix, again = (call("bundles/create", details={"name": name}) for name in ["Launch", "Fix", "Again"])
    write(launch, "/prices", prices(1))
    write(fix, "/prices", prices(0, note_at=800))
    write(again, "/prices", prices(1))
    decide("schedule", launch, at=in_days(300))
    decide("schedule", again, at=in_days(301))
    assert carrying("release_now", fix, "now") == (2, 0)
    assert call("editor/open", id=launch, address="/prices")["content"]["body"] == prices(1, note_at=800)
    assert [it["address"] for it in timed("review/of", id=again)["idle"]] == ["/prices"]

    # Typing that was made from the first list is behind, however late it's saved.
    was = call("editor/open", id=launch, address="/prices")["content"]
    edit = {"was": was, "now": {**was, "body": prices(2)}}
    origin = {"earlier_start": {**was, "body": prices(0)}}
    timed("changes/save_page", id=launch, address="/prices", content=edit, origin=origin)
    assert len(call("review/of", id=launch)["overwrites"]) == 1


def check_broken_links():
    """Fills a draft's pages with links that lead nowhere, which mustn't take the schedule down."""
    draft = call("bundles/create", details={"name": "Lost"})
    for page in range(40):
        call("changes/add_page", id=draft, address=f"/lost{page}", title="A page")
        write(draft, f"/lost{page}", "".join(f"[]({n})" for n in range(2_600)))

    assert timed("overview/get")["unscheduled"][-1]["broken_links"] == 40 * 2_600
    assert len(timed("review/of", id=draft)["forecast"]["problems"]) == 40 * 2_600


def link_to_next_name():
    """Releases pages that are full of links to a name which the site doesn't have yet."""
    bundle = call("bundles/create", details={"name": "Far"})
    for page in range(40):
        call("changes/add_page", id=bundle, address=f"/far{page}", title="A page")
        write(bundle, f"/far{page}", "".join(f"[](http://é.example/{n})" for n in range(800)))
    decide("release_now", bundle)
    timed("overview/get")


def check_renames():
    began = time.monotonic()
    with serving(HOSTS="xn--9ca.example", STET_BEHIND_PROXY="none") as refused:
        assert refused.wait(60) == 2
    print(f"a refused start: {1000 * (time.monotonic() - began):.0f} ms")
    with open("server.log") as log:
        assert sum(" in Far links to " in line for line in log) == 40 * 800

    with serving(HOSTS="acme.example", STET_BEHIND_PROXY="none"):
        assert first_words("/far0") == "http://é.example/0"


@contextlib.contextmanager
def serving(**settings):
    with open("server.log", "w") as log:
        server = subprocess.Popen([os.environ["PROGRAM"]], env={**os.environ, **settings}, stderr=log)
    try:
        for _ in range(300):
            if server.poll() is not None or visit("/healthz"):
                break
            time.sleep(0.1)
        yield server
    finally:
        server.terminate()
        server.wait()


admin = {"ADMIN_EMAIL": "admin@example.com", "ADMIN_PASSWORD": str(uuid.uuid4())}
with serving(**admin):
    call("account/sign_in", email=admin["ADMIN_EMAIL"], password=admin["ADMIN_PASSWORD"])
    fill()
    check()
    check_ties()
    assert check_copying("/long", 70)["content"]["body"] == "🌿" * 20_000
    check_broken_links()
    link_to_next_name()
check_renames()
with serving(**admin, DATA=os.path.abspath("combining")):
    call("account/sign_in", email=admin["ADMIN_EMAIL"], password=admin["ADMIN_PASSWORD"])
    check_combining()
    check_price_list()
    assert len(check_copying("/chain", 200)["ties"]) == 59
