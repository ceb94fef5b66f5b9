#!/usr/bin/env python3
"""Checks that the built program puts a real terminal's mode back, however it ends."""
import os
import pty
import signal
import subprocess
import termios

signal.alarm(60)
for key, expected in [(b"q", 0), (b"\x03", 130), (None, -signal.SIGTERM)]:
    ours, theirs = pty.openpty()
    termios.tcsetwinsize(theirs, (24, 80))
    mode = termios.tcgetattr(theirs)
    child = subprocess.Popen(
        [os.environ["PROGRAM"]], stdin=theirs, stdout=theirs, env={"TERM": "xterm"}
    )
    output = b""
    while b"quit" not in output:
        output += os.read(ours, 65536)
    assert termios.tcgetattr(theirs) != mode

    if key:
        os.write(ours, key)
    else:
        child.terminate()
    assert child.wait() == expected
    assert termios.tcgetattr(theirs) == mode
