#!/usr/bin/env python3
"""Changes or removes an open interview's file, and closes the terminal, on a real disk.

The interview isn't in the working folder, so this also tries the limits in package.stet.
"""
import fcntl
import os
import pty
import select
import struct
import subprocess
import termios
import time
from pathlib import Path

folder = Path("interviews").resolve()
folder.mkdir()
os.mkdir("elsewhere")
original = folder / "sok.json"
THEIRS = '{"household":{"name":"Sok","village":"Takeo"}}'


def wait_for(terminal, text):
    shown = b""
    deadline = time.monotonic() + 20
    while text.encode() not in shown:
        assert time.monotonic() < deadline, f"it didn't show {text}, but {shown}"
        if select.select([terminal], [], [], 1)[0]:
            shown += os.read(terminal, 65536)


def start():
    original.write_text('{"household":{"name":"Sok"}}')
    terminal, inside = pty.openpty()
    fcntl.ioctl(inside, termios.TIOCSWINSZ, struct.pack("4H", 24, 80, 0, 0))
    program = subprocess.Popen(
        [os.path.abspath(os.environ["PROGRAM"]), original],
        cwd="elsewhere",
        stdin=inside,
        stdout=inside,
        stderr=inside,
        start_new_session=True,
        preexec_fn=lambda: fcntl.ioctl(0, termios.TIOCSCTTY, 0),
    )
    os.close(inside)
    return terminal, program


def check_holds(path, name):
    assert path.stat().st_mode & 0o077 == 0, f"others can read {path.name}"
    summary = subprocess.check_output([os.environ["PROGRAM"], path, "--summary"], text=True)
    assert f"{name} - 240,000" in " ".join(summary.split()), summary


def enter_and_close(name, copy_name):
    terminal, program = start()
    try:
        wait_for(terminal, "5 people")
        original.write_text(THEIRS)
        os.write(terminal, f"as{name}\r".encode())
        wait_for(terminal, copy_name)
        os.write(terminal, b"4\r20,000r\r")
        wait_for(terminal, "240,000")
    finally:
        os.close(terminal)
        program.wait(20)

    copy = folder / copy_name
    assert original.read_text() == THEIRS
    check_holds(copy, name)
    return copy.read_text()


def wait_until(is_done, failure):
    deadline = time.monotonic() + 20
    while not is_done():
        assert time.monotonic() < deadline, failure
        time.sleep(0.05)


def remove_and_close():
    terminal, program = start()
    try:
        wait_for(terminal, "5 people")
        os.write(terminal, b"asMedicine\r4\r20,000r\r")
        wait_for(terminal, "240,000")
        wait_until(lambda: "20000" in original.read_text(), "it wasn't saved")
        original.unlink()
        wait_until(original.exists, "it wasn't saved again")
    finally:
        os.close(terminal)
        program.wait(20)

    check_holds(original, "Medicine")


first = enter_and_close("Medicine", "sok.copy1.json")
(folder / "sok.copy2.json").symlink_to("../nothing")
enter_and_close("Clothes", "sok.copy3.json")
assert (folder / "sok.copy1.json").read_text() == first and not os.path.exists("nothing")
remove_and_close()
