"""Runs the built program, $PROGRAM, on a terminal of its own, for the other scripts."""
import fcntl
import os
import pty
import re
import select
import struct
import subprocess
import termios
import time

ESCAPE = "\x1b[27u"  # This form of it can't be read as Alt with the next key.
REDRAW = "\x0c"  # Only the cells that change are sent, which may split a word. Ctrl-L sends them all.


def without_escapes(output):
    return re.sub(rb"\x1b\[[0-9;?]*[a-zA-Z]", b"", output).decode(errors="replace")


def without_spaces(text):
    return re.sub(r"\s", "", text)


class Terminal:
    """Use it in a `with`, which ends the program whatever happens. Each wait may take `patience` seconds."""

    def __init__(self, path="rice.json", columns=80, rows=24, folder=None, patience=30):
        self.keyboard, terminal = pty.openpty()
        fcntl.ioctl(terminal, termios.TIOCSWINSZ, struct.pack("4H", rows, columns, 0, 0))
        command = [os.environ["PROGRAM"], path]
        self.program = subprocess.Popen(command, cwd=folder, stdin=terminal, stdout=terminal, stderr=subprocess.PIPE)
        os.close(terminal)
        self.patience = patience
        self.output = b""  # What has been read since the last keys.

    def __enter__(self):
        return self

    def __exit__(self, *_):
        self.program.kill()
        print(self.program.communicate()[1].decode(errors="replace"), end="")
        os.close(self.keyboard)

    def press(self, keys, expected=""):
        """Types the keys, and waits for the text. Returns what was drawn, with no escapes or spaces."""
        self.output = b""
        os.write(self.keyboard, keys.encode())
        deadline = time.monotonic() + self.patience
        while True:
            text = without_spaces(without_escapes(self.output))
            if without_spaces(expected) in text:
                return text
            assert self.read(deadline, expected), f"it ended before {expected}, with {text[-2000:]}"

    def timed_press(self, keys, expected):
        started = time.monotonic()
        text = self.press(keys, expected)
        print(f"{time.monotonic() - started:.2f} s for {keys!r}")
        return text

    def read(self, deadline, awaited):
        """Returns false once the program has closed the terminal."""
        is_ready = select.select([self.keyboard], [], [], max(deadline - time.monotonic(), 0))[0]
        assert is_ready, f"{awaited} took too long, after {without_escapes(self.output)[-2000:]}"
        try:
            more = os.read(self.keyboard, 65536)
        except OSError:
            return False
        self.output += more
        return bool(more)

    def expect_exit(self, code=0, seconds=None):
        """Reads the rest of the output, and checks that the program ends in time and with no complaint."""
        deadline = time.monotonic() + (seconds or self.patience)
        while self.read(deadline, "the end"):
            pass
        ending = (self.program.wait(5), self.program.stderr.read())
        assert ending == (code, b""), ending
