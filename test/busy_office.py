#!/usr/bin/env python3
"""Deals 20,000 files among 20 officers through the built server, kills it, and checks the counts."""
from office import PASSWORD, Person, running_server, signed_in

OFFICERS, FILES, BATCH = 20, 20_000, 100
LONGEST_REASON = "𐐷" * 500


def hire(server, supervisor):
    """Invites the officers and a clerk, and has each of them accept."""
    staff = [(f"officer{n}", "officer") for n in range(OFFICERS)] + [("cleo", "clerk")]
    for invited, (name, role) in enumerate(staff, start=1):
        supervisor.call("people/invite", name=name, email=f"{name}@example.com", role=role)
        code = server.wait_for_log(r"/reset#([\w-]+)", times=invited)
        Person().call("reset/set_password", code=code, password=PASSWORD)


def counts(supervisor):
    return [officer["count"] for officer in supervisor.call("officers/board")["officers"]]


def deal_everything(server):
    supervisor = signed_in("sara@example.com")
    hire(server, supervisor)
    ids = [officer["id"] for officer in supervisor.call("officers/board")["officers"]]
    supervisor.call("officers/make_available", ids=ids)

    clerk = signed_in("cleo@example.com")
    for first in range(0, FILES, BATCH):
        clerk.call("intake/register", typed="\n".join(f"HA-{n}" for n in range(first, first + BATCH)))
    assert counts(supervisor) == [1000] * 20

    signed_in("officer0@example.com").call("desk/finish", key="HA-19980", times_left=0)

    # This is the largest single change, since it deals 999 files again.
    supervisor.call("officers/retire", id=ids[0], reason="Left the office")
    supervisor.call("files/reopen", key="HA-19980", reason=LONGEST_REASON)


def check_what_was_saved():
    supervisor = signed_in("sara@example.com")
    assert counts(supervisor) == [1053] * 12 + [1052] * 7
    query = dict(search="", filter="", sort="-reference", page=1, page_size=25)
    page = supervisor.call("files/list", query=query)
    assert (page["total"], page["rows"][0]["reference"]) == (FILES, "HA-19999")
    assert supervisor.call("history/story", key="HA-0")["officer"] == "officer1"
    story = supervisor.call("history/story", key="HA-19980")
    assert (story["officer"], story["chapters"][3]["happening"]["reason"]) == ("officer12", LONGEST_REASON)


with running_server() as server:
    deal_everything(server)
    server.restart()
    check_what_was_saved()
