"""Runs the built program, and compares what it prints with the reports that are kept in this folder."""
import os
import subprocess

FOLDER = os.path.dirname(os.path.abspath(__file__))


def read(name):
    """Returns a file of this folder, with its line breaks as they are."""
    with open(f"{FOLDER}/{name}", newline="") as file:
        return file.read()


def write(path, text):
    with open(path, "w", newline="") as file:
        file.write(text)


def run(markings, options=""):
    """Saves the markings as wings.csv, and runs the program on that."""
    write("wings.csv", markings)
    return subprocess.run([os.environ["PROGRAM"], "wings.csv", *options.split()], capture_output=True, text=True)


def expect(done, code, report, messages):
    errors = "".join(f"beewings: {message}\n" for message in messages)
    assert (done.returncode, done.stdout, done.stderr) == (code, report, errors), (
        f"It exited with {done.returncode}, and printed:\n{done.stdout}{done.stderr}"
    )


def check_report(name, options="", markings=None, warnings=()):
    """Expects the report in NAME.txt. The markings are those in NAME.csv, unless they're given."""
    expect(run(markings or read(f"{name}.csv"), options), 0, read(f"{name}.txt"), warnings)


def check_refused(markings, *messages, options="", code=1):
    expect(run(markings, options), code, "", messages)
