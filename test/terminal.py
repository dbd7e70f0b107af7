#!/usr/bin/env python3
# Runs the built program, $PROGRAM, on a real terminal, which sets the picture's width and color.
import fcntl, os, pty, struct, subprocess, termios


def run_on_terminal(columns, **variables):
    screen, device = pty.openpty()
    fcntl.ioctl(device, termios.TIOCSWINSZ, struct.pack("HHHH", 24, columns, 0, 0))
    process = subprocess.Popen(
        [os.environ["PROGRAM"]], stdout=device, env={"TERM": "xterm", **variables}
    )
    os.close(device)
    output = b""
    try:
        while piece := os.read(screen, 65536):
            output += piece
    except OSError:  # This is how Linux reports the end of a terminal's output.
        pass
    assert process.wait() == 0
    return output.decode()


for columns, expected in [(60, 60), (0, 80), (2000, 1000)]:
    assert run_on_terminal(columns).count("▔") == expected, columns

assert "\x1b[32m" in run_on_terminal(80)
assert "\x1b" not in run_on_terminal(80, NO_COLOR="1")
