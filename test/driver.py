"""Types into the built program, $PROGRAM, on a pseudo-terminal."""
import fcntl
import os
import pty
import select
import struct
import subprocess
import termios
import time


class Program:
    def __init__(self, *arguments, columns=80, lines=24):
        self.keyboard, terminal = pty.openpty()
        fcntl.ioctl(terminal, termios.TIOCSWINSZ, struct.pack("4H", lines, columns, 0, 0))
        command = [os.environ["PROGRAM"], *arguments]
        self.process = subprocess.Popen(command, stdin=terminal, stdout=terminal, stderr=terminal)
        os.close(terminal)

    def read(self):
        if not select.select([self.keyboard], [], [], 60)[0]:
            self.process.kill()
            raise AssertionError("the program stopped drawing")
        try:
            return os.read(self.keyboard, 65536)
        except OSError:
            return b""  # On Linux, this is how a read says that the terminal has been closed.

    def press(self, keys, expected):
        """Types the keys, and returns how many seconds it took to draw the expected text."""
        start = time.monotonic()
        os.write(self.keyboard, keys.encode())
        output = b""
        while expected.encode() not in output:
            chunk = self.read()
            assert chunk, f"it ended without showing {expected!r}: {output[-500:]!r}"
            output += chunk
        return time.monotonic() - start

    def quit(self):
        os.write(self.keyboard, b"q")
        output = b""
        while chunk := self.read():
            output += chunk
        assert self.process.wait() == 0 and b"panic" not in output, output[-500:]
