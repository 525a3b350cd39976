"""Types keys into the built program on a pseudo-terminal, with its output redirected."""
import fcntl
import os
import pty
import select
import struct
import subprocess
import termios
import time


def printed(path, keys, seconds=60, options=()):
    """Returns what the program prints. The keys have to end it."""
    master, slave = pty.openpty()
    fcntl.ioctl(slave, termios.TIOCSWINSZ, struct.pack("HHHH", 24, 80, 0, 0))
    with open("printed.sql", "w+") as output:
        child = subprocess.Popen(
            [os.environ["PROGRAM"], path, *options],
            stdin=slave,
            stdout=output,
            start_new_session=True,
            preexec_fn=lambda: fcntl.ioctl(0, termios.TIOCSCTTY, 0),
        )
        try:
            deadline = time.monotonic() + seconds
            screen, unsent = b"", keys.encode()
            while child.poll() is None:
                assert time.monotonic() < deadline, f"it didn't end, and showed {screen[-2000:]}"
                if select.select([master], [], [], 0.01)[0]:
                    screen += os.read(master, 1 << 16)
                if unsent and b"Tables" in screen:
                    unsent = unsent[os.write(master, unsent):]
        finally:
            child.kill()
            child.wait()
            os.close(master)
            os.close(slave)

        assert child.returncode == 0, f"it exited with {child.returncode}"
        output.seek(0)
        return output.read()
