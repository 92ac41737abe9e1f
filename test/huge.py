#!/usr/bin/env python3
# Loads files and pipes that are at the limit of 50,000,000 bytes, and far over it.
import os
import signal
import subprocess

signal.alarm(120)  # A load that waited for an oversized pipe to end would hang this.
program = os.environ["PROGRAM"]
limit = 50_000_000
hint = "Hint: go to Cruet. The shortest delivery from here takes 2 crossings."
stroll = b"title: A Stroll\nfrom: Ash\nto: Elm\nAsh -> Elm waves it through\n#"


def replies(typed):
    run = subprocess.run([program], input=typed, capture_output=True, text=True, check=True)
    return [line for line in run.stdout.splitlines() if line.startswith(("Can't", "Hint", "== L"))]


def load_pipe(size, then_wait=""):
    with open("source", "wb") as source:
        source.write(stroll.ljust(size))
    # The writer comes late, so the game has to wait for it.
    writer = subprocess.Popen(["sh", "-c", f"sleep 1; exec > pipe; cat source; {then_wait}"])
    try:
        return replies("b\nload pipe\nhint\n")
    finally:
        writer.kill()
        writer.wait()


with open("disk.img", "wb") as disk:
    disk.truncate(32 << 30)
refusal = "Can't load disk.img: it's too large."
assert replies("b\nload disk.img\nhint\n") == [refusal, hint]
run = subprocess.run([program, "--load", "disk.img"], input="", capture_output=True, text=True)
assert (run.returncode, run.stdout, run.stderr) == (2, "", refusal + "\n"), run
os.remove("disk.img")

os.mkfifo("pipe")
assert load_pipe(limit)[0] == "== Loaded: A Stroll =="
assert load_pipe(limit + 1, "exec sleep 150") == ["Can't load pipe: it's too large.", hint]


# Its export is two bytes longer, since that has a space after "story:" and ends its last line.
def write_terse(size, effect=b"waves it through"):
    head, tail = b"title: A Saga\nstory:", b"\nfrom: Ash\nto: Elm\nAsh -> Elm " + effect
    with open("terse.txt", "wb") as terse:
        terse.write(head.ljust(size - len(tail), b"z") + tail)


write_terse(limit - 2)
assert replies("load terse.txt\nexport tidy.txt\nload tidy.txt\n") == ["== Loaded: A Saga =="] * 2
assert os.path.getsize("tidy.txt") == limit
write_terse(limit - 1)
assert replies("b\nload terse.txt\nhint\n") == ["Can't load terse.txt: it's too large.", hint]
write_terse(limit, effect=b"adds tin")
assert replies("load terse.txt\n") == ["Can't load terse.txt: no bare delivery exists."]
