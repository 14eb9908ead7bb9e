#!/usr/bin/env python3
"""Deals 20,000 files among 20 officers through the built server, kills it, and checks the counts."""
import http.cookiejar
import json
import os
import re
import subprocess
import tempfile
import time
import urllib.request

URL = os.environ["URL"]
OFFICERS, FILES, BATCH = 20, 20_000, 100
PASSWORD = "a-long-password"


class Person:
    def __init__(self):
        cookies = urllib.request.HTTPCookieProcessor(http.cookiejar.CookieJar())
        self.browser = urllib.request.build_opener(urllib.request.ProxyHandler({}), cookies)

    def call(self, path, **arguments):
        headers = {"content-type": "application/json", "origin": URL}
        request = urllib.request.Request(f"{URL}/_calls/{path}", json.dumps(arguments).encode(), headers)
        with self.browser.open(request, timeout=30) as reply:
            return json.load(reply)


def signed_in(email):
    person = Person()
    person.call("account/sign_in", email=email, password=PASSWORD)
    return person


class Server:
    def __init__(self, folder):
        self.log_path = f"{folder}/log"
        settings = dict(DATA=f"{folder}/data", SMTP="log", ADMIN_EMAIL="sara@example.com", ADMIN_PASSWORD=PASSWORD)
        with open(self.log_path, "w") as log:
            self.process = subprocess.Popen([os.environ["PROGRAM"]], env=os.environ | settings, stdout=log, stderr=log)

    def __enter__(self):
        return self

    def __exit__(self, *_):
        self.process.kill()
        self.process.wait()

    def wait_for_log(self, pattern, times=1):
        """Returns the pattern's last match, once the log has that many."""
        for _ in range(600):
            with open(self.log_path) as log:
                found = re.findall(pattern, log.read())
            if len(found) >= times:
                return found[-1]
            time.sleep(0.1)
        raise TimeoutError(f"the log never had {pattern}")


def hire(server, supervisor):
    """Invites the officers and a clerk, and has each of them accept."""
    staff = [(f"officer{n}", "officer") for n in range(OFFICERS)] + [("cleo", "clerk")]
    for invited, (name, role) in enumerate(staff, start=1):
        supervisor.call("people/invite", name=name, email=f"{name}@example.com", role=role)
        code = server.wait_for_log(r"/reset#([\w-]+)", times=invited)
        Person().call("reset/set_password", code=code, password=PASSWORD)


def counts(supervisor):
    return [officer["count"] for officer in supervisor.call("officers/board")["officers"]]


def deal_everything(server):
    supervisor = signed_in("sara@example.com")
    hire(server, supervisor)
    ids = [officer["id"] for officer in supervisor.call("officers/board")["officers"]]
    supervisor.call("officers/make_available", ids=ids)

    clerk = signed_in("cleo@example.com")
    for first in range(0, FILES, BATCH):
        clerk.call("intake/register", typed="\n".join(f"HA-{n}" for n in range(first, first + BATCH)))
    assert counts(supervisor) == [1000] * 20

    # This is the largest single change, since it deals 1,000 files again.
    supervisor.call("officers/retire", id=ids[0], reason="Left the office")


def check_what_was_saved():
    supervisor = signed_in("sara@example.com")
    assert counts(supervisor) == [1053] * 12 + [1052] * 7
    query = dict(search="", filter="", sort="-reference", page=1, page_size=25)
    page = supervisor.call("files/list", query=query)
    assert (page["total"], page["rows"][0]["reference"]) == (FILES, "HA-19999")
    assert supervisor.call("history/story", key="HA-0")["officer"] == "officer1"


with tempfile.TemporaryDirectory() as folder:
    with Server(folder) as server:
        server.wait_for_log("ready")
        deal_everything(server)
    with Server(folder) as server:
        server.wait_for_log("ready")
        check_what_was_saved()
