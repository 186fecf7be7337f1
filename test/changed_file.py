#!/usr/bin/env python3
"""Changes an open interview's file, enters more, and closes the terminal, on a real disk.

The interview isn't in the working folder, so this also tries the limits in package.stet.
"""
import fcntl
import os
import pty
import select
import struct
import subprocess
import termios
import time
from pathlib import Path

folder = Path("interviews").resolve()
folder.mkdir()
os.mkdir("elsewhere")
original = folder / "sok.json"
THEIRS = '{"household":{"name":"Sok","village":"Takeo"}}'


def wait_for(terminal, text):
    shown = b""
    deadline = time.monotonic() + 20
    while text.encode() not in shown:
        assert time.monotonic() < deadline, f"it didn't show {text}, but {shown}"
        if select.select([terminal], [], [], 1)[0]:
            shown += os.read(terminal, 65536)


def enter_and_close(name, copy_name):
    original.write_text('{"household":{"name":"Sok"}}')
    terminal, inside = pty.openpty()
    fcntl.ioctl(inside, termios.TIOCSWINSZ, struct.pack("4H", 24, 80, 0, 0))
    program = subprocess.Popen(
        [os.path.abspath(os.environ["PROGRAM"]), original],
        cwd="elsewhere",
        stdin=inside,
        stdout=inside,
        stderr=inside,
        start_new_session=True,
        preexec_fn=lambda: fcntl.ioctl(0, termios.TIOCSCTTY, 0),
    )
    os.close(inside)
    try:
        wait_for(terminal, "5 people")
        original.write_text(THEIRS)
        os.write(terminal, f"as{name}\r".encode())
        wait_for(terminal, copy_name)
        os.write(terminal, b"4\r20,000r\r")
        wait_for(terminal, "240,000")
    finally:
        os.close(terminal)
        program.wait(20)

    copy = folder / copy_name
    assert original.read_text() == THEIRS
    assert copy.stat().st_mode & 0o077 == 0, "others can read the copy"
    summary = subprocess.check_output([os.environ["PROGRAM"], copy, "--summary"], text=True)
    assert f"{name} - 240,000" in " ".join(summary.split()), summary
    return copy.read_text()


first = enter_and_close("Medicine", "sok.copy1.json")
(folder / "sok.copy2.json").symlink_to("../nothing")
enter_and_close("Clothes", "sok.copy3.json")
assert (folder / "sok.copy1.json").read_text() == first and not os.path.exists("nothing")
