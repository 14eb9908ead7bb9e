#!/usr/bin/env python3
"""Opens data that the last program without reopening saved, which is in saved_before_reopening.tgz.

There Zoe, Ann and Bo were made available, HA-1 to HA-3 were registered, and Ann finished HA-2.
"""
from office import running_server, signed_in


def anns_open_files():
    return [(it["reference"], it["why_reopened"]) for it in signed_in("ann@example.com").call("desk/mine")["open"]]


def reopen():
    assert anns_open_files() == []
    signed_in("sara@example.com").call("files/reopen", key="HA-2", reason="New payslips")


def check_it_is_open():
    assert anns_open_files() == [("HA-2", "New payslips")]
    board = signed_in("sara@example.com").call("officers/board")
    assert [it["count"] for it in board["officers"]] == [1, 1, 1]


with running_server(saved="saved_before_reopening.tgz") as server:
    reopen()
    check_it_is_open()
    server.restart()
    check_it_is_open()
