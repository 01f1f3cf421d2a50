#!/usr/bin/env python3
"""Begins, closes and plays the largest series that's allowed on the built server, kills the server,
and checks that the career is still there. It does the same for the largest class, an offer at a
time, and emails it about the last. It also checks that the page's files don't give away the sample."""
import json
import os
import re
import subprocess
import tempfile
import time
import urllib.error
import urllib.request
import uuid
from concurrent.futures import ThreadPoolExecutor

URL = os.environ["URL"]
REGIONS = ["north_america", "latin_america", "europe", "africa", "asia", "oceania"]
USES = ["books", "editorial", "advertising", "packaging", "products", "digital"]
PASSWORD = "a-password"


class Client:
    def __init__(self):
        self.cookie = ""

    def call(self, export, **arguments):
        headers = {
            "content-type": "application/json",
            "cookie": self.cookie,
            "idempotency-key": str(uuid.uuid4()),
            "origin": URL,
        }
        body = json.dumps(arguments, ensure_ascii=False).encode()
        try:
            reply = urllib.request.urlopen(urllib.request.Request(f"{URL}/_calls/{export}", body, headers))
        except urllib.error.HTTPError as refusal:
            raise SystemExit(f"{export} was refused: {refusal.read().decode()}")
        if cookies := reply.headers.get_all("set-cookie"):
            self.cookie = "; ".join(cookie.split(";")[0] for cookie in cookies)
        return json.loads(reply.read() or "null")


def fetch(path):
    return urllib.request.urlopen(URL + path).read().decode()


def wait_for(attempt):
    for _ in range(300):
        try:
            if (result := attempt()) is not None:
                return result
        except OSError:
            pass
        time.sleep(0.1)
    raise SystemExit("the server didn't respond within 30 seconds")


def with_server(folder, work):
    settings = {
        "DATA": f"{folder}/data",
        "ADMIN_EMAIL": "mia@example.com",
        "ADMIN_PASSWORD": PASSWORD,
        "SMTP": "log",
    }
    with open(f"{folder}/log", "a") as log:
        server = subprocess.Popen([os.environ["PROGRAM"]], env=os.environ | settings, stdout=log, stderr=log)
    try:
        wait_for(lambda: fetch("/healthz"))
        return work()
    finally:
        server.kill()
        server.wait()


def open_largest_series(mia):
    series = mia.call("studio/create", heading={"title": "🦊" * 80, "blurb": "🦊" * 400})
    pictures = [mia.call("portfolio/add", series_id=series, art={"title": f"Fox {n}"}) for n in range(8)]
    for n in range(30):
        scope = {"regions": REGIONS, "uses": USES, "period": {"first": 1, "last": 10}}
        offer = {
            "client": "🦊" * 60,
            "pitch": "🦊" * 600,
            "license": {"picture_id": pictures[n % 8], "scope": scope, "is_exclusive": False},
            "fee": 1_000_000,
            "patience": 3,
        }
        mia.call("scripting/add", series_id=series, scripted={"offer": offer, "needs": {}, "lesson": "🦊" * 600})
    mia.call("studio/set_status", seen=mia.call("studio/script", id=series), status="open")
    return series


def play(folder, ann):
    mia = Client()
    mia.call("account/sign_in", email="mia@example.com", password=PASSWORD)
    series = open_largest_series(mia)
    mia.call("people/invite", name="Ann", email="ann@example.com", role="trainee")
    link = wait_for(lambda: re.search(r"/reset#([\w-]+)", open(f"{folder}/log").read()))
    ann.call("reset/set_password", code=link[1], password=PASSWORD)
    ann.call("account/sign_in", email="ann@example.com", password=PASSWORD)
    ann.call("careers/begin", series_id=series)
    mia.call("catalog/close", id=series)
    assert mia.call("catalog/list") == [], "the series is still open"
    for settled in range(30):
        accept(ann, series, settled)


def enroll_largest_class(folder, mia):
    """Returns the class's id, and a signed-in client for each of its 100 members."""
    class_id = mia.call("classes/create", name="🦊" * 60)
    addresses = [f"{n:064}@{'d' * 63}.{'d' * 63}.{'d' * 57}.com" for n in range(100)]
    earlier = len(links(folder))
    mia.call("enrolling/paste", class_id=class_id, lines="\n".join(f"{'🦊' * 100}\t{it}" for it in addresses))
    wait_for(lambda: len(links(folder)) == earlier + 100 or None)
    for code in links(folder)[earlier:]:
        Client().call("reset/set_password", code=code, password=PASSWORD)
    members = [Client() for _ in addresses]
    for member, address in zip(members, addresses):
        member.call("account/sign_in", email=address, password=PASSWORD)
    return class_id, members


def links(folder):
    return re.findall(r"/reset#([\w-]+)", open(f"{folder}/log").read())


def teach(folder, mia):
    """Takes the class through all but the last offer, with everyone answering at once."""
    mia.call("account/sign_in", email="mia@example.com", password=PASSWORD)
    series = open_largest_series(mia)
    class_id, members = enroll_largest_class(folder, mia)
    mia.call("giving/set_audience", seen=mia.call("studio/script", id=series), audience="classes")
    mia.call("giving/give", series_id=series, class_id=class_id)
    with ThreadPoolExecutor(8) as pool:
        list(pool.map(lambda member: member.call("careers/begin", series_id=series), members))
        for settled in range(29):
            mia.call("giving/release", series_id=series, class_id=class_id, seen=max(settled, 1), up_to=settled + 1)
            list(pool.map(lambda member: accept(member, series, settled), members))
    return series, class_id, members


def accept(trainee, series, settled):
    trainee.call("careers/answer", series_id=series, seen={"settled": settled, "counters": 0}, move="accept")


def finish_lesson(folder, mia, series, class_id, members):
    assert len(mia.call("classes/members", id=class_id)) == 100
    assert [it["is_waiting"] for it in mia.call("classroom/trainees", series_id=series)] == [True] * 100
    assert len(members[0].call("careers/mine", series_id=series)["offers"]) == 29
    assert mia.call("mailing/release", series_id=series, class_id=class_id, seen=29, up_to=30) == 100
    wait_for(lambda: open(f"{folder}/log").read().count(f"/careers/{series}") == 100 or None)
    for member in members:
        accept(member, series, 29)
    assert [it["income"] for it in members[0].call("standings/list", series_id=series)] == [30_000_000] * 100


def page_with_scripts():
    text, fetched = fetch("/"), set()
    while names := set(re.findall(r"([\w.-]+-[A-Z0-9]{8})\.js", text)) - fetched:
        text += "".join(fetch(f"/assets/{name}.js") for name in names)
        fetched |= names
    return text


def check(ann):
    [listing] = ann.call("catalog/list")
    assert (listing["stage"], listing["income"]) == ("finished", 30_000_000), listing

    page = page_with_scripts()
    assert "Start from the sample" in page, "the studio's script wasn't found"
    assert "Lantern Pictures" not in page, "the page has the sample's offers in it"


with tempfile.TemporaryDirectory() as folder:
    ann = Client()
    with_server(folder, lambda: play(folder, ann))
    with_server(folder, lambda: check(ann))

    mia = Client()
    lesson = with_server(folder, lambda: teach(folder, mia))
    with_server(folder, lambda: finish_lesson(folder, mia, *lesson))
