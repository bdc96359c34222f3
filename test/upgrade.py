#!/usr/bin/env python3
"""Starts the built server on folders that earlier builds wrote. They all saved snapshots whole."""
import base64
import os

from built import ask, running, send

# The server without conditions was stopped with SIGTERM, after these loads and a few readings:
#   LOAD pale fv1 0.001 18 primary,18,0s,1 rise,21,2s,9 crash,2,1d,1
#   LOAD stout fv2 0.002 20 primary,20,0s,1
OLD_FILES = {
    "state_machine.0": b"\n" + b"-" * 62 + b"\n",
    "state_machine.1": base64.b64decode(
        "CgoKCgoKCgoKCgoKCgoKCgoKCgoKCgoKCgoKCgoKCgoKCgoKCgoKCgoKCgoKCgo5ODYzMzM1MzQgIzIgNTA1Cgox"
        "MTg3MDk0NDUyIDAgU4O/VEayD91kQ2Z2MgNDZnYxBRpEGFRkQ2Z2MYnfMOplTH/ThzufjKlwvvPJpf1EcGFsZYM6"
        "XvRhAZ37ShogvwKjBN8wyDIouvfBR3ByaW1hcnkAGiC/AhkQJ0RyaXNlGoCEHhpQNAMakF8BRWNyYXNoHABg1x0U"
        "GSBOGRAn6QJ0J3QnGUQRpQLdZcV5GprREINMLcdAK9MZdCcaIL8CARrKniGDTC3HQCvTGXQnGiC/AgIaF2wyg0wt"
        "x0Ar0xl0JxogvwIDGjw6Q4NMLcdAK9MZdCcaIL8CBBoAB1SDTC3HQCvTGXQnGiC/AgUAgqscKLoaGw9UGle/AgEa"
        "W30yQ2Z2MonfMOplTH/ThzufjKlwvvPJpf1Fc3RvdXSDOl70YQGdFBpADQOhBN8wyDIouvfBR3ByaW1hcnkAGkAN"
        "AxkQJ+kDnCecJ5wnGUgUowLdZcV5GcIBg0wtx0Ar0xmcJxpADQMBGRcDg0wtx0Ar0xmcJxpADQMCGftKBINMLcdA"
        "K9MZnCcaQA0DAwGCqxwouhlSGBpADQMAGUgUCgoyMTg0MjEzNDk2IDEgCg=="
    ),
}

# What it last said.
OLD_STATUS = [
    "OK 2",
    "pale controller=fv1 step=2/3 name=rise state=waiting_for_readings elapsed=2s minimum=2s"
    " target=18.0055 goal=21 readings=5 temperature=18 gravity=1.0100 silent=0s",
    "stout controller=fv2 step=1/1 name=primary state=finished elapsed=5s minimum=0s"
    " target=20 goal=20 readings=3 temperature=20 gravity=1.0140 silent=5s",
]
OLD_READINGS = ["OK 5"] + [f"{n} age={n}s temperature=18 gravity=1.0100" for n in range(1, 6)]

# The server without NEXT was stopped the same way, after this load and three readings:
#   LOAD porter fv4 0.001 18 primary,19,2s,9,below=1.015,steady=1d,rest=1h crash,2,1d,1
STUCK_FILES = {
    "state_machine.0": OLD_FILES["state_machine.0"],
    "state_machine.1": base64.b64decode(
        "CgoKCgoKCgoKCgoKCgoKCgoKCgoKCgoKCgoKCgoKCgoKCgoKCgoKCgoKCgoKCjE5OTAwMDg2OTAgIzIgMzk2Cgox"
        "NzE1MTkyODIxIDAgU4O/VEayD91iQ2Z2NAMaWjkwYkNmdjSL3zDYXOplTH/ThzufjKlwvvPJKtel/UZwb3J0ZXKD"
        "CyMxxNjGGbAn6guDIxAAgyMQAIMjEACDIxAAgyMQAIMjEACDIxAAgyMQAIMjEACDIxAAgyMQABrXFSCDOl70YQGd"
        "+0oaIL8CogffMMgyoVLYXCi698Eq10dwcmltYXJ5GoCEHhmmJxwAYNcdFBow5gIakF8BGwCkk9ZFY3Jhc2gcAGDX"
        "HRTg4BkgThkQJ+DpA7onuie6JxlVGKMC3WXFeRouCxCDTC3HQCvTGbonGiC/AgEagBYgg0wtx0Ar0xm6JxogvwIC"
        "GgUhMINMLcdAK9MZuicaIL8CAwCCqxwouhrVsy8abr8CAIIuatjGGlo5MBrXFSAZVRgKCjIxODQyMTM0OTYgMSAK"
    ),
}
STUCK_STATUS = [
    "OK 1",
    "porter controller=fv4 step=1/2 name=primary state=waiting_for_below elapsed=3s minimum=2s"
    " target=18.0078 goal=19 readings=3 temperature=18 gravity=1.0170 silent=0s"
    " below=1.0150 steady=2s/24h0m0s rest=2s/1h0m0s",
]
STUCK_READINGS = ["OK 3"] + [f"{n} age={n}s temperature=18 gravity=1.0170" for n in range(1, 4)]

# The server whose NEXT couldn't name a step left no snapshot of these commands:
#   LOAD wit fv5 0.001 18 primary,18,0s,1,below=1.015 diacetyl,18,0s,1,rest=3h
#   three readings, NEXT wit, and one more reading
LOGGED_FILES = {
    "state_machine.0": base64.b64decode(
        "CjIxODQyMTM0OTYgMSAKCjMxOTE1MTgxMjUgMTUgU4O/VEayD91gAGAKCjEzMDc3MTUyODUgNDIgVGJ1aWxk7kyo"
        "ovcAYjEKCjY4OTM3ODQ3MSA0MiBDxO6/Q3dpdENmdjWDOl70YQGd+0oaIL8CogffMMgyoVLYXCi698Eq10dwcmlt"
        "YXJ5ABmmJ+AaIL8CGRAn4EhkaWFjZXR5bADg4BogvwIZECccAOy6gwIZ+7sICgo1MjY0NjYzOTEgMTc4IEPD/AFD"
        "ZnY1g0wtx0Ar0xm6JxogvwIBGcv7SgoKODQyMDYwNzk0IDIyMSBDw/wBQ2Z2NYNMLcdAK9MZuicaIL8CAhlmCwoK"
        "MTgzODYyNDAwNyAyNjMgQ8P8AUNmdjWDTC3HQCvTGbonGiC/AgMZ3QsKCjM1OTkxODUyODcgMzA2IEPCa5RDd2l0"
        "Ga8MCgozOTEyMjM5MDA3IDMzNCBDw/wBQ2Z2NYNMLcdAK9MZuicaIL8CBBlcDQo="
    ).ljust(69_632, b"\0"),
    "state_machine.1": OLD_FILES["state_machine.0"],
}
LOGGED_STATUS = [
    "OK 1",
    "wit controller=fv5 step=2/2 name=diacetyl state=waiting_for_readings elapsed=0s minimum=0s"
    " target=18 goal=18 readings=4 temperature=18 gravity=1.0170 silent=0s rest=0s/3h0m0s",
]


def write_folder(folder, files):
    os.makedirs(folder, 0o700)
    for name, contents in files.items():
        with open(f"{folder}/{name}", "wb") as file:
            file.write(contents)
    return folder


with running(write_folder("old", OLD_FILES)):
    assert ask("STATUS") == OLD_STATUS
    assert ask("READINGS pale") == OLD_READINGS

    # The step has two readings already, so one more ends it.
    assert send("READING fv1 5 18 1.01") == "STALE 5 18.0055 5"
    assert send("READING fv1 6 18 1.01").startswith("HOLD 6 ")
    assert " step=3/3 name=crash " in ask("STATUS")[1]

with running(write_folder("stuck", STUCK_FILES)):
    assert ask("STATUS") == STUCK_STATUS
    assert ask("NEXT porter") == ["OK"]
    assert " step=2/2 name=crash " in ask("STATUS")[1]
    assert ask("READINGS porter") == STUCK_READINGS
    assert send("READING fv4 3 18 1.017") == "STALE 3 18.0078 3"

# The setting is only needed once.
with running(write_folder("logged", LOGGED_FILES), DATA_NEW_RULES="1"):
    assert ask("STATUS") == LOGGED_STATUS
with running("logged"):
    assert ask("STATUS") == LOGGED_STATUS
