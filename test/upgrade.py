#!/usr/bin/env python3
"""Starts the built server on a folder that was written before steps had conditions."""
import base64
import os
import socket
import subprocess

PORT = int(os.environ["PORT"])

# That server was stopped with SIGTERM, after these loads and a few readings:
#   LOAD pale fv1 0.001 18 primary,18,0s,1 rise,21,2s,9 crash,2,1d,1
#   LOAD stout fv2 0.002 20 primary,20,0s,1
OLD_FILES = {
    "state_machine.0": b"\n" + b"-" * 62 + b"\n",
    "state_machine.1": base64.b64decode(
        "CgoKCgoKCgoKCgoKCgoKCgoKCgoKCgoKCgoKCgoKCgoKCgoKCgoKCgoKCgoKCgo5ODYzMzM1MzQgIzIgNTA1Cgox"
        "MTg3MDk0NDUyIDAgU4O/VEayD91kQ2Z2MgNDZnYxBRpEGFRkQ2Z2MYnfMOplTH/ThzufjKlwvvPJpf1EcGFsZYM6"
        "XvRhAZ37ShogvwKjBN8wyDIouvfBR3ByaW1hcnkAGiC/AhkQJ0RyaXNlGoCEHhpQNAMakF8BRWNyYXNoHABg1x0U"
        "GSBOGRAn6QJ0J3QnGUQRpQLdZcV5GprREINMLcdAK9MZdCcaIL8CARrKniGDTC3HQCvTGXQnGiC/AgIaF2wyg0wt"
        "x0Ar0xl0JxogvwIDGjw6Q4NMLcdAK9MZdCcaIL8CBBoAB1SDTC3HQCvTGXQnGiC/AgUAgqscKLoaGw9UGle/AgEa"
        "W30yQ2Z2MonfMOplTH/ThzufjKlwvvPJpf1Fc3RvdXSDOl70YQGdFBpADQOhBN8wyDIouvfBR3ByaW1hcnkAGkAN"
        "AxkQJ+kDnCecJ5wnGUgUowLdZcV5GcIBg0wtx0Ar0xmcJxpADQMBGRcDg0wtx0Ar0xmcJxpADQMCGftKBINMLcdA"
        "K9MZnCcaQA0DAwGCqxwouhlSGBpADQMAGUgUCgoyMTg0MjEzNDk2IDEgCg=="
    ),
}

# What it last said.
OLD_STATUS = [
    "OK 2",
    "pale controller=fv1 step=2/3 name=rise state=waiting_for_readings elapsed=2s minimum=2s"
    " target=18.0055 goal=21 readings=5 temperature=18 gravity=1.0100 silent=0s",
    "stout controller=fv2 step=1/1 name=primary state=finished elapsed=5s minimum=0s"
    " target=20 goal=20 readings=3 temperature=20 gravity=1.0140 silent=5s",
]
OLD_READINGS = ["OK 5"] + [f"{n} age={n}s temperature=18 gravity=1.0100" for n in range(1, 6)]


def ask(line):
    with socket.create_connection(("127.0.0.1", PORT + 1), timeout=30) as brewer:
        brewer.sendall(line.encode() + b"\n")
        brewer.shutdown(socket.SHUT_WR)
        return brewer.makefile().read().splitlines()


def send(datagram):
    with socket.socket(socket.AF_INET, socket.SOCK_DGRAM) as udp:
        udp.settimeout(30)
        udp.sendto(datagram.encode(), ("127.0.0.1", PORT))
        return udp.recv(256).decode().strip()


os.mkdir("data", 0o700)
for name, contents in OLD_FILES.items():
    with open(f"data/{name}", "wb") as file:
        file.write(contents)

flags = ["--listen", f"127.0.0.1:{PORT}", "--brewer-port", str(PORT + 1), "--data", "data"]
server = subprocess.Popen([os.environ["PROGRAM"], *flags], stdout=subprocess.PIPE)
try:
    assert server.stdout.readline() == b"ready\n"
    assert ask("STATUS") == OLD_STATUS
    assert ask("READINGS pale") == OLD_READINGS

    # The step has two readings already, so one more ends it.
    assert send("READING fv1 5 18 1.01") == "STALE 5 18.0055 5"
    assert send("READING fv1 6 18 1.01").startswith("HOLD 6 ")
    assert " step=3/3 name=crash " in ask("STATUS")[1]

    server.terminate()
    assert server.wait(30) == 0
finally:
    server.kill()
