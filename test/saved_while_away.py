#!/usr/bin/env python3
"""Opens data with a reopening and a name that are now refused, which is in saved_while_away.tgz.

There Zoe, Ann and Bo were made available, and HA-1 to HA-3 were registered. Zoe finished HA-1 and
was marked away, HA-1 was reopened, and a supervisor was invited under a name that reads backward.
"""
from office import running_server, signed_in

BACKWARD = "\u202etsivqdniL araS\u202c"


def finish_what_was_reopened():
    assert BACKWARD in [it["name"] for it in signed_in("sara@example.com").call("people/list")]
    zoe = signed_in("zoe@example.com")
    [file] = zoe.call("desk/mine")["open"]
    assert (file["reference"], file["why_reopened"]) == ("HA-1", "New payslips")

    signed_in("cleo@example.com").call("intake/register", typed="HA-4")
    zoe.call("desk/finish", key=file["key"], times_left=file["times_left"])


def check_it_stays_finished():
    supervisor = signed_in("sara@example.com")
    refusal = supervisor.refusal_of("files/reopen", key="HA-1", reason="New address")
    assert refusal.startswith("Zoe, who finished it, is away.")
    assert supervisor.call("history/story", key="HA-1")["status"] == "finished"
    assert [it["count"] for it in supervisor.call("officers/board")["officers"]] == [1, 2, 1]


with running_server(saved="saved_while_away.tgz") as server:
    finish_what_was_reopened()
    check_it_stays_finished()
    server.restart()
    check_it_stays_finished()
