#!/usr/bin/env python3
"""Begins, closes and plays the largest series that's allowed on the built server, kills the server,
and checks that the career is still there. It also checks that the page's files don't give away the
sample."""
import json
import os
import re
import subprocess
import tempfile
import time
import urllib.error
import urllib.request
import uuid

URL = os.environ["URL"]
REGIONS = ["north_america", "latin_america", "europe", "africa", "asia", "oceania"]
USES = ["books", "editorial", "advertising", "packaging", "products", "digital"]
PASSWORD = "a-password"


class Client:
    def __init__(self):
        self.cookie = ""

    def call(self, export, **arguments):
        headers = {
            "content-type": "application/json",
            "cookie": self.cookie,
            "idempotency-key": str(uuid.uuid4()),
            "origin": URL,
        }
        body = json.dumps(arguments, ensure_ascii=False).encode()
        try:
            reply = urllib.request.urlopen(urllib.request.Request(f"{URL}/_calls/{export}", body, headers))
        except urllib.error.HTTPError as refusal:
            raise SystemExit(f"{export} was refused: {refusal.read().decode()}")
        if cookies := reply.headers.get_all("set-cookie"):
            self.cookie = "; ".join(cookie.split(";")[0] for cookie in cookies)
        return json.loads(reply.read() or "null")


def fetch(path):
    return urllib.request.urlopen(URL + path).read().decode()


def wait_for(attempt):
    for _ in range(300):
        try:
            if (result := attempt()) is not None:
                return result
        except OSError:
            pass
        time.sleep(0.1)
    raise SystemExit("the server didn't respond within 30 seconds")


def with_server(folder, work):
    settings = {
        "DATA": f"{folder}/data",
        "ADMIN_EMAIL": "mia@example.com",
        "ADMIN_PASSWORD": PASSWORD,
        "SMTP": "log",
    }
    with open(f"{folder}/log", "a") as log:
        server = subprocess.Popen([os.environ["PROGRAM"]], env=os.environ | settings, stdout=log, stderr=log)
    try:
        wait_for(lambda: fetch("/healthz"))
        return work()
    finally:
        server.kill()
        server.wait()


def open_largest_series(mia):
    series = mia.call("studio/create", heading={"title": "🦊" * 80, "blurb": "🦊" * 400})
    pictures = [mia.call("portfolio/add", series_id=series, art={"title": f"Fox {n}"}) for n in range(8)]
    for n in range(30):
        scope = {"regions": REGIONS, "uses": USES, "period": {"first": 1, "last": 10}}
        offer = {
            "client": "🦊" * 60,
            "pitch": "🦊" * 600,
            "license": {"picture_id": pictures[n % 8], "scope": scope, "is_exclusive": False},
            "fee": 1_000_000,
            "patience": 3,
        }
        mia.call("scripting/add", series_id=series, scripted={"offer": offer, "needs": {}, "lesson": "🦊" * 600})
    mia.call("studio/set_status", seen=mia.call("studio/script", id=series), status="open")
    return series


def play(folder, ann):
    mia = Client()
    mia.call("account/sign_in", email="mia@example.com", password=PASSWORD)
    series = open_largest_series(mia)
    mia.call("people/invite", name="Ann", email="ann@example.com", role="trainee")
    link = wait_for(lambda: re.search(r"/reset#([\w-]+)", open(f"{folder}/log").read()))
    ann.call("reset/set_password", code=link[1], password=PASSWORD)
    ann.call("account/sign_in", email="ann@example.com", password=PASSWORD)
    ann.call("careers/begin", series_id=series)
    mia.call("catalog/close", id=series)
    assert mia.call("catalog/list") == [], "the series is still open"
    for settled in range(30):
        ann.call("careers/answer", series_id=series, seen={"settled": settled, "counters": 0}, move="accept")


def page_with_scripts():
    text, fetched = fetch("/"), set()
    while names := set(re.findall(r"([\w.-]+-[A-Z0-9]{8})\.js", text)) - fetched:
        text += "".join(fetch(f"/assets/{name}.js") for name in names)
        fetched |= names
    return text


def check(ann):
    [listing] = ann.call("catalog/list")
    assert (listing["stage"], listing["income"]) == ("finished", 30_000_000), listing

    page = page_with_scripts()
    assert "Start from the sample" in page, "the studio's script wasn't found"
    assert "Lantern Pictures" not in page, "the page has the sample's offers in it"


with tempfile.TemporaryDirectory() as folder:
    ann = Client()
    with_server(folder, lambda: play(folder, ann))
    with_server(folder, lambda: check(ann))
