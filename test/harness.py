"""Runs the built program on a pseudo-terminal, with the test as the user's terminal."""
import fcntl
import os
import select
import struct
import subprocess
import termios
import time

PROGRAM = os.environ["PROGRAM"]
PATIENCE = 30  # seconds
QUESTION = b"\x1b[6n"  # where the cursor is
F9 = "\x1b[20~"


def raw(script):
    """Returns an editor that runs a shell script on a raw terminal, once it has printed "ready"."""
    return ["sh", "-c", "stty raw -echo; printf ready; " + script]


def contents(path):
    try:
        with open(path, "rb") as file:
            return file.read()
    except FileNotFoundError:
        return b""


def expect(got, expected):
    assert got == expected, f"expected {expected!r:.300}, but got {got!r:.300}"


def wait_until(condition, meanwhile=lambda: time.sleep(0.02)):
    deadline = time.monotonic() + PATIENCE
    while not condition():
        assert time.monotonic() < deadline, "timed out"
        meanwhile()


def run_all(tests):
    for name, test in list(tests.items()):
        if name.startswith("test_"):
            print(name, flush=True)
            test()


class Terminal:
    def __init__(self, *arguments, program=PROGRAM, size=(80, 24)):
        self.master, self.slave = os.openpty()
        os.set_blocking(self.master, False)
        self.resize(*size)
        self.first_modes = self.modes()
        self.output = bytearray()
        self.process = subprocess.Popen(
            [program, *arguments],
            stdin=self.slave,
            stdout=self.slave,
            stderr=self.slave,
            start_new_session=True,
            preexec_fn=lambda: fcntl.ioctl(0, termios.TIOCSCTTY, 0),
        )

    def __enter__(self):
        return self

    def __exit__(self, failure, *_):
        if failure:
            print(f"The terminal's last output was {bytes(self.output[-300:])!r}", flush=True)
        self.process.kill()
        self.process.wait()

    def modes(self):
        return termios.tcgetattr(self.slave)

    def resize(self, columns, rows):
        fcntl.ioctl(self.master, termios.TIOCSWINSZ, struct.pack("4H", rows, columns, 0, 0))

    def read(self, wait):
        if not select.select([self.master], [], [], wait)[0]:
            return False
        start = max(len(self.output) - len(QUESTION), 0)
        self.output += os.read(self.master, 1 << 16)
        if (at := self.output.find(QUESTION, start)) >= 0:
            del self.output[at : at + len(QUESTION)]
            os.write(self.master, b"\x1b[1;1R")
        return True

    def type(self, keys):
        rest = memoryview(keys.encode() if isinstance(keys, str) else keys)

        def is_written():
            nonlocal rest
            try:
                while rest:
                    rest = rest[os.write(self.master, rest) :]
            except BlockingIOError:
                select.select([self.master], [self.master], [], 0.1)
            return not rest

        self.read_until(is_written, pause=0)

    def read_until(self, condition, pause=0.01):
        wait_until(condition, meanwhile=lambda: self.read(pause))

    def wait_for(self, text):
        self.read_until(lambda: text.encode() in self.output)

    def exit_code(self):
        self.read_until(lambda: self.process.poll() is not None)
        while self.read(0):
            pass
        return self.process.returncode
