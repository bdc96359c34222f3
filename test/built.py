"""Helpers for scripts that drive the built server."""
import contextlib
import os
import socket
import subprocess

PORT = int(os.environ["PORT"])
KEPT, SENT, WINDOW = 100_000, 100_100, 100


def command(folder="data", program=None):
    flags = ["--listen", f"127.0.0.1:{PORT}", "--brewer-port", str(PORT + 1), "--data", folder]
    return [program or os.environ["PROGRAM"], *flags]


def log():
    with open("server.log") as file:
        return file.read()


@contextlib.contextmanager
def running(folder="data", program=None, **settings):
    """Runs the server with these environment variables, and expects SIGTERM to stop it cleanly."""
    with open("server.log", "wb") as errors:
        server = subprocess.Popen(
            command(folder, program), stdout=subprocess.PIPE, stderr=errors, env=os.environ | settings
        )
    try:
        assert server.stdout.readline() == b"ready\n", log()[-2000:]
        yield server
        server.terminate()
        assert server.wait(60) == 0, log()[-2000:]
    finally:
        server.kill()


def ask(line):
    with socket.create_connection(("127.0.0.1", PORT + 1), timeout=60) as brewer:
        brewer.sendall(line.encode() + b"\n")
        brewer.shutdown(socket.SHUT_WR)
        return brewer.makefile().read().splitlines()


def controller():
    udp = socket.socket(socket.AF_INET, socket.SOCK_DGRAM)
    udp.settimeout(60)
    udp.connect(("127.0.0.1", PORT))
    return udp


def fill(name):
    """Sends more readings than a batch keeps, in bursts, but stops after a burst with a RETRY.

    Returns the numbers that got HOLD, and whether any got RETRY.
    """
    held, retried = [], []
    with controller() as udp:
        for first in range(0, SENT, WINDOW):
            burst = range(first, first + WINDOW)
            for sequence in burst:
                udp.send(f"READING {name} {sequence} 18.0625 1.05".encode())
            replies = sorted((udp.recv(256).decode().split() for _ in burst), key=lambda r: int(r[1]))
            for sequence, reply in zip(burst, replies):
                if reply == ["HOLD", str(sequence), "18"]:
                    held.append(sequence)
                elif reply == ["RETRY", str(sequence)]:
                    retried.append(sequence)
                else:
                    # A later reading of this burst may have been taken first.
                    assert reply[:3] == ["STALE", str(sequence), "18"], reply
                    assert int(reply[3]) > sequence and ["HOLD", reply[3], "18"] in replies, reply
            if retried:
                break
    return held, bool(retried)


def without_times(status):
    """The clock may be saved again between two reports."""
    return [[f for f in line.split() if not f.startswith(("elapsed=", "silent="))] for line in status]
