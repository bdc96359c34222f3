"""Helpers for scripts that drive the built server."""
import contextlib
import os
import pathlib
import shutil
import signal
import socket
import subprocess

PORT = int(os.environ["PORT"])
KEPT = 100_000  # How many readings a batch keeps.
SENT = 100_100  # How many `fill` sends.
BURST = 100


def command(folder="data", program=None):
    flags = ["--listen", f"127.0.0.1:{PORT}", "--brewer-port", str(PORT + 1), "--data", folder]
    return [program or os.environ["PROGRAM"], *flags]


def unpack(name):
    """Makes a data folder of that name from the archive in folders/, and returns the name."""
    os.mkdir(name, 0o700)
    shutil.unpack_archive(pathlib.Path(__file__).parent / "folders" / f"{name}.tar.gz", name)
    return name


def log():
    """What the server has logged since its latest start."""
    with open("server.log") as file:
        return file.read()


@contextlib.contextmanager
def running(folder="data", program=None, stop=signal.SIGTERM, **settings):
    """Runs the server with these environment variables, and then sends it the signal `stop`.

    SIGTERM has to stop it cleanly.
    """
    with open("server.log", "wb") as errors:
        server = subprocess.Popen(
            command(folder, program), stdout=subprocess.PIPE, stderr=errors, env=os.environ | settings
        )
    try:
        assert server.stdout.readline() == b"ready\n", log()[-2000:]
        yield server
        server.send_signal(stop)
        assert server.wait(30) == (0 if stop == signal.SIGTERM else -stop), log()[-2000:]
    finally:
        server.kill()


def ask(line):
    """Sends a request, as the brewer, and returns the lines of the reply."""
    with socket.create_connection(("127.0.0.1", PORT + 1), timeout=60) as brewer:
        brewer.sendall(line.encode() + b"\n")
        brewer.shutdown(socket.SHUT_WR)
        return brewer.makefile().read().splitlines()


def controller(timeout=60):
    udp = socket.socket(socket.AF_INET, socket.SOCK_DGRAM)
    udp.settimeout(timeout)
    udp.connect(("127.0.0.1", PORT))
    return udp


def send(datagram, timeout=60):
    """Sends one datagram, as a controller, and returns the reply without its newline."""
    with controller(timeout) as udp:
        udp.send(datagram.encode())
        reply = udp.recv(256).decode()
    assert reply.endswith("\n"), reply
    return reply[:-1]


def fill(name, may_be_refused=False):
    """Sends more readings than a batch keeps, in bursts.

    Returns the numbers that got HOLD, and whether any got RETRY. That's a failure unless
    `may_be_refused` is set, and then it stops after that burst.
    """
    held, retried = [], []
    with controller() as udp:
        for first in range(0, SENT, BURST):
            burst = range(first, first + BURST)
            for sequence in burst:
                udp.send(f"READING {name} {sequence} 18.0625 1.05".encode())
            replies = sorted((udp.recv(256).decode().split() for _ in burst), key=lambda r: int(r[1]))
            for sequence, reply in zip(burst, replies):
                if reply == ["HOLD", str(sequence), "18"]:
                    held.append(sequence)
                elif reply == ["RETRY", str(sequence)]:
                    retried.append(sequence)
                else:
                    # A later reading of this burst may have been taken first.
                    assert reply[:3] == ["STALE", str(sequence), "18"], reply
                    assert int(reply[3]) > sequence and ["HOLD", reply[3], "18"] in replies, reply
            if retried:
                break
    assert may_be_refused or not retried, retried
    return held, bool(retried)


def saved_sequences(batch):
    return [int(line.split()[0]) for line in ask(f"READINGS {batch}")[1:]]


def without_times(status):
    """The clock may be saved again between two reports."""
    return [[f for f in line.split() if not f.startswith(("elapsed=", "silent="))] for line in status]
