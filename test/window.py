"""Runs the built program on a terminal of its own, for the scripts beside this file."""
import atexit
import fcntl
import os
import pty
import struct
import subprocess
import termios
import threading


class Window:
    def __init__(self, folder="may"):
        self.keyboard, terminal = pty.openpty()
        fcntl.ioctl(terminal, termios.TIOCSWINSZ, struct.pack("4H", 24, 80, 0, 0))
        self.program = subprocess.Popen(
            [os.environ["PROGRAM"], folder], stdin=terminal, stdout=terminal, stderr=terminal
        )
        atexit.register(self.program.kill)
        os.close(terminal)
        self.output = bytearray()
        self.arrival = threading.Condition()
        threading.Thread(target=self._read_output, daemon=True).start()
        self.press("", "Members")

    def _read_output(self):
        """Reads all the time, since the program takes no keys while its terminal is full."""
        try:
            while chunk := os.read(self.keyboard, 65536):
                with self.arrival:
                    self.output += chunk
                    self.arrival.notify()
        except OSError:
            pass  # This is how Linux says that the program has closed the terminal.

    def press(self, keys, expected=""):
        """Types the keys, and waits for the program to write the text."""
        unsent = keys.encode()
        while unsent:
            unsent = unsent[os.write(self.keyboard, unsent):]
        with self.arrival:
            has_come = self.arrival.wait_for(lambda: expected.encode() in self.output, timeout=30)
            assert has_come, f"no {expected} in {self.output}"
            self.output.clear()

    def quit(self, expected="", timeout=30):
        """Returns the exit code."""
        self.press("q", expected)
        return self.program.wait(timeout)
