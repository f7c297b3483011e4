#!/usr/bin/env python3
"""Runs the largest sheet through the built program, PROGRAM, for its key and on a terminal."""
import fcntl, os, pty, select, struct, subprocess, tempfile, termios

PROGRAM = os.environ["PROGRAM"]
OWN = [letter * 12 for letter in "abcd"]
PATH = OWN + ["mol", "atom", "beat"]


def problem(start, target, power):
    """Has six facts with the longest numbers. Each leads from a unit of PATH to the next."""
    lines = ["Problem: " + "t" * 40, "Story: " + "s" * 300, "Start: " + start, "Answer in: " + target]
    lines += ["Unit: " + name for name in OWN]
    for at in range(6):
        top, bottom = f"{'7' * 98}{at}e99 {PATH[at + 1]}{power}", f"{'3' * 98}1e-99 {PATH[at]}"
        lines.append(f"Fact: {'f' * 40}: {top} / {bottom}")
    return "\n".join(lines) + "\n"


def play(sheet, steps, code=0):
    """Types each step's keys, and waits for its words."""
    ours, theirs = pty.openpty()
    fcntl.ioctl(theirs, termios.TIOCSWINSZ, struct.pack("HHHH", 24, 80, 0, 0))
    child = subprocess.Popen(
        [PROGRAM, "--sheet", sheet], stdin=theirs, stdout=theirs, stderr=theirs, start_new_session=True
    )
    try:
        for keys, words in steps:
            os.write(ours, keys.encode())
            output = b""
            while words.encode() not in output:
                assert select.select([ours], [], [], 20)[0], f"it didn't show {words}"
                output += os.read(ours, 65536)
        assert child.wait(20) == code
    finally:
        child.kill()


with tempfile.TemporaryDirectory() as folder:
    sheet = os.path.join(folder, "largest.txt")
    with open(sheet, "w") as file:
        file.write(problem(f"1 {PATH[0]}9", "beats9", 1) * 100)

    key = subprocess.run([PROGRAM, "--sheet", sheet, "--key"], capture_output=True, check=True)
    lines = key.stdout.decode().splitlines()
    assert len(lines) == 700
    typed = "".join(f"\x1b[200~{line}\x1b[201~\r" for line in lines[1:7])
    for leave, code in [("\r\x11", 0), ("\r\x03", 130)]:
        play(sheet, [("", "Question 1 of 100"), (typed, "Answer: about"), (leave, "Solved 1 of 100")], code)

    # Here each fact has the next unit to the power 9, and the last has none. So a false factor in the
    # first unit has the units of a product with powers in the millions.
    with open(sheet, "w") as file:
        file.write(problem("1 m", "cm", 9).replace(" beat9", ""))

    false_factor = f"(2 {PATH[0]}9)^9\r"
    play(sheet, [("", "Question 1 of 1"), (false_factor, "one of the facts"), ("\x11", "Solved 0 of 1")])
