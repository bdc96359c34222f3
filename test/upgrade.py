#!/usr/bin/env python3
"""Folders that earlier builds wrote still open, and their batches carry on.

Each is an archive in folders/, named for what its build didn't have yet. The build was stopped
with SIGTERM, unless the name ends in _killed. The expected STATUS is what that build last said.
"""
from built import ask, running, send, unpack


def check_before_conditions():
    """Its snapshot is saved whole, and not in rows. It had these loads and a few readings:

    LOAD pale fv1 0.001 18 primary,18,0s,1 rise,21,2s,9 crash,2,1d,1
    LOAD stout fv2 0.002 20 primary,20,0s,1
    """
    with running(unpack("before_conditions")):
        assert ask("STATUS") == [
            "OK 2",
            "pale controller=fv1 step=2/3 name=rise state=waiting_for_readings elapsed=2s minimum=2s"
            " target=18.0055 goal=21 readings=5 temperature=18 gravity=1.0100 silent=0s",
            "stout controller=fv2 step=1/1 name=primary state=finished elapsed=5s minimum=0s"
            " target=20 goal=20 readings=3 temperature=20 gravity=1.0140 silent=5s",
        ]
        readings = [f"{n} age={n}s temperature=18 gravity=1.0100" for n in range(1, 6)]
        assert ask("READINGS pale") == ["OK 5", *readings]

        # The step has two readings already, so one more ends it.
        assert send("READING fv1 5 18 1.01") == "STALE 5 18.0055 5"
        assert send("READING fv1 6 18 1.01").startswith("HOLD 6 ")
        assert " step=3/3 name=crash " in ask("STATUS")[1]


def check_before_next():
    """Its snapshot is whole too. It had this load and three readings:

    LOAD porter fv4 0.001 18 primary,19,2s,9,below=1.015,steady=1d,rest=1h crash,2,1d,1
    """
    with running(unpack("before_next")):
        assert ask("STATUS") == [
            "OK 1",
            "porter controller=fv4 step=1/2 name=primary state=waiting_for_below elapsed=3s minimum=2s"
            " target=18.0078 goal=19 readings=3 temperature=18 gravity=1.0170 silent=0s"
            " below=1.0150 steady=2s/24h0m0s rest=2s/1h0m0s",
        ]
        assert ask("NEXT porter") == ["OK"]
        assert " step=2/2 name=crash " in ask("STATUS")[1]
        readings = [f"{n} age={n}s temperature=18 gravity=1.0170" for n in range(1, 4)]
        assert ask("READINGS porter") == ["OK 3", *readings]
        assert send("READING fv4 3 18 1.017") == "STALE 3 18.0078 3"


def check_before_named_next_killed():
    """Its NEXT couldn't name a step. It has no snapshot of these commands:

    LOAD wit fv5 0.001 18 primary,18,0s,1,below=1.015 diacetyl,18,0s,1,rest=3h
    three readings, NEXT wit, and one more reading
    """
    status = [
        "OK 1",
        "wit controller=fv5 step=2/2 name=diacetyl state=waiting_for_readings elapsed=0s minimum=0s"
        " target=18 goal=18 readings=4 temperature=18 gravity=1.0170 silent=0s rest=0s/3h0m0s",
    ]
    folder = unpack("before_named_next_killed")
    with running(folder, DATA_NEW_RULES="1"):
        assert ask("STATUS") == status

    # The setting is only needed once.
    with running(folder):
        assert ask("STATUS") == status


def check_before_tidying_killed():
    """It has no snapshot of these commands, which include both of the shapes that NEXT is saved in:

    LOAD mild fv6 0.001 18 a,18,0s,1,below=1.015 b,18,0s,1,below=1.015
        c,18,0s,1,below=1.015,steady=1d,rest=1d
    LOAD gone fv7 0.001 18 p,18,1d,1
    fv7's reading 9, and REMOVE gone
    three readings from fv6, NEXT mild, three more, and NEXT mild 02
    """
    with running(unpack("before_tidying_killed"), DATA_NEW_RULES="1"):
        assert ask("STATUS") == [
            "OK 1",
            "mild controller=fv6 step=3/3 name=c state=waiting_for_readings elapsed=0s minimum=0s"
            " target=18 goal=18 readings=6 temperature=18 gravity=1.0170 silent=0s"
            " below=1.0150 steady=0s/24h0m0s rest=0s/24h0m0s",
        ]


def check_before_tidying():
    """That build carried on with the folder above, to reading 1010. So it has every kind of row."""
    with running(unpack("before_tidying")):
        assert ask("STATUS") == [
            "OK 1",
            "mild controller=fv6 step=3/3 name=c state=waiting_for_below elapsed=2s minimum=0s"
            " target=18 goal=18 readings=1010 temperature=18 gravity=1.0170 silent=0s"
            " below=1.0150 steady=1s/24h0m0s rest=1s/24h0m0s",
        ]
        ages = [0] * 6 + [1] * 3 + [2] * 1001
        readings = [f"{n} age={age}s temperature=18 gravity=1.0170" for n, age in enumerate(ages, 1)]
        assert ask("READINGS mild") == ["OK 1010", *readings]

        # The removed batch has left its controller's last number.
        assert ask("LOAD bock fv7 0.001 12 p,12,1d,1") == ["OK"]
        assert send("READING fv7 9 12 1.05") == "STALE 9 12 9"


check_before_conditions()
check_before_next()
check_before_named_next_killed()
check_before_tidying_killed()
check_before_tidying()
