#!/usr/bin/env python3
"""Opens data that the last program without credits saved, which is in saved_before_credit.tgz.

There Zoe, Ann and Bo were made available, and Di never was. HA-1 to HA-3 were registered, Bo was
marked away, and HA-4 to HA-13 were registered.
"""
import datetime

from office import running_server, signed_in


def figures(supervisor):
    """Returns the mark, and each officer's count, credit and total."""
    board = supervisor.call("officers/board")
    return board["mark"], [(it["count"], it["credit"], it["total"]) for it in board["officers"]]


def open_and_register():
    supervisor = signed_in("sara@example.com")
    assert figures(supervisor) == (6, [(6, 0, 6), (6, 0, 6), (1, 0, 1), (0, 0, 0)])
    signed_in("cleo@example.com").call("intake/register", typed="HA-14\nHA-15\nHA-16\nHA-17")


def bring_back():
    supervisor = signed_in("sara@example.com")
    _, _, bo, di = supervisor.call("officers/board")["officers"]
    began, allowed = (datetime.datetime.strptime(it, "%Y-%m-%dT%H:%M:%S.%fZ") for it in (bo["since"], bo["handover"]["from"]))
    assert allowed - began == datetime.timedelta(hours=168)

    supervisor.call("officers/make_available", ids=[bo["id"], di["id"]])
    assert figures(supervisor) == (8, [(8, 0, 8), (8, 0, 8), (1, 2, 3), (0, 8, 8)])

    deal = supervisor.call("history/story", key="HA-13")["chapters"][1]
    assert deal["happening"]["why"] == "Ann had the lowest total, 5, of the 2 officers who could take it. Bo and Di were away."
    assert [(it["count"], it["credit"], it["total"]) for it in deal["standings"]] == [(6, 0, 6), (5, 0, 5), (1, 0, 1), (0, 0, 0)]


with running_server(saved="saved_before_credit.tgz") as server:
    open_and_register()
    server.restart()  # This mustn't begin Bo's credit afresh.
    bring_back()
