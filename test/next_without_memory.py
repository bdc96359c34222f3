#!/usr/bin/env python3
"""When readings are refused for lack of memory, the brewer can still end a step and make room."""
from built import SENT, ask, fill, running, send, unpack


def fill_until_refused():
    """A burst takes memory of its own, so only a RETRY for a lone reading shows that it's full."""
    for n in range(62):
        assert ask(f"LOAD fill{n} k{n} 0.001 18 p,18,1d,1") == ["OK"]
        _, was_refused = fill(f"k{n}", may_be_refused=True)
        if was_refused and send(f"READING k{n} {SENT} 18 1.017") == f"RETRY {SENT}":
            return
    raise AssertionError("the memory never ran out")


# In this folder, mild has had 1,010 readings, and is stuck at the last of its three steps.
with running(unpack("before_tidying"), STET_MEMORY="48M"):
    assert ask("LOAD bock fv7 0.001 12 p,12,1d,1") == ["OK"]
    fill_until_refused()

    assert ask("NEXT mild 3") == ["OK"]
    mild = ask("STATUS")[1]
    assert mild.startswith("mild ") and " state=finished " in mild, mild
    assert mild.endswith(" saving=failed"), mild

    assert ask("REMOVE fill0") == ["OK"]
    assert send("READING fv6 1011 18 1.017") == "HOLD 1011 18"
    assert not any("saving=failed" in line for line in ask("STATUS"))
