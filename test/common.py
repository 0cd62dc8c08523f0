"""What the scripts share. A command is a line of shell, where $PROGRAM is the built program."""
import os
import subprocess
import time

NOTES = "C4 D4 E4 F4 F#4 G4 A4 Bb4 B4 C5 D5 E5 F5 F#5 G5 A5 Bb5 B5 C6 D6".split()

# The spec asks for a few million beats "in seconds".
MAX_SECONDS = 10


def write(name, text):
    with open(name, "w", encoding="utf-8") as file:
        file.write(text)


def read_lines(name):
    with open(name, encoding="utf-8") as file:
        return file.readlines()


def run(command):
    """Checks a command's time, and returns its exit code, its output and its error output."""
    start = time.monotonic()
    result = subprocess.run(command, shell=True, capture_output=True, text=True)
    seconds = time.monotonic() - start
    print(f"{command}: {seconds:.2f} s")
    assert seconds < MAX_SECONDS
    return result.returncode, result.stdout, result.stderr


def save_output(command, name):
    result = run(f"{command} > {name}")
    assert result == (0, "", ""), result


def check_output(command, expected):
    """Checks that a command prints just what's in the file `expected`."""
    save_output(command, "output")
    subprocess.run(["cmp", expected, "output"], check=True)
    os.remove("output")  # Or else emptying it would count in the next command's time.


def check_refused(typed, reports):
    """Checks that a file, a fitted file and a pipe each get just these reports, and no strip. Each
    report is a line, a column and a message."""
    write("wrong", typed)
    for source, command in [("wrong", '"$PROGRAM" wrong'), ("wrong", '"$PROGRAM" --fit wrong'),
                            ("<stdin>", 'cat wrong | "$PROGRAM"')]:
        assert run(command) == (1, "", "".join(
            f"{source}:{line}:{column}: {message}\n" for line, column, message in reports))
