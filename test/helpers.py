"""What the Python scripts share. They run in an empty folder, with the built program in $PROGRAM."""
import os
import subprocess


def command(*args):
    return [os.environ["PROGRAM"], *args]


def motifs(*args, seconds=None):
    """Returns what a run prints. It has to succeed, within so many seconds if that's given."""
    return subprocess.run(command(*args), stdout=subprocess.PIPE, text=True, check=True, timeout=seconds).stdout


def expect_count(expected, *job, seconds=None):
    assert int(motifs("count", *job, seconds=seconds)) == expected, f"count {job} should be {expected}"


def write_web(name, links, prefix=""):
    with open(name, "w") as web:
        web.writelines(f"{prefix}{prey} -> {prefix}{predator}\n" for prey, predator in links)
