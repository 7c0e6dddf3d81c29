"""How the scripts in this folder run the built program. Each starts in an empty folder."""
import os
import subprocess
from collections import namedtuple
from pathlib import Path

PROGRAM = os.environ["PROGRAM"]
EXAMPLES = Path(__file__).resolve().parent.parent / "examples"
FORWARD = "--from kestrel --to heron"
BACK = "--from heron --to kestrel"

# `findings` is a list of lines. `saved` is what the file `out` holds afterwards, if there is one.
Outcome = namedtuple("Outcome", "code findings summary saved")


def command(options=FORWARD, description="d.bits", input="in", output="out"):
    return [PROGRAM, "convert", description, input, output, *options.split()]


def run(arguments, **settings):
    """Captures whichever of standard output and standard error isn't sent elsewhere."""
    defaults = {"stdout": subprocess.PIPE, "stderr": subprocess.PIPE, "timeout": 60}
    return subprocess.run(arguments, **defaults | settings)


def convert(data, options=FORWARD, is_piped=False, output="out", before=b"before"):
    """Converts these bytes as d.bits describes them, and checks that no other file is left behind.
    The file `out` holds `before` at the start, or is missing if that's None."""
    Path("in").write_bytes(data)
    out = Path("out")
    out.unlink(missing_ok=True)
    if before is not None:
        out.write_bytes(before)
    arguments = command(options, input="/dev/stdin" if is_piped else "in", output=output)
    result = run(arguments, input=data if is_piped else b"")
    assert set(os.listdir()) - {"out"} == {"d.bits", "in"}
    saved = out.read_bytes() if out.exists() else None
    return Outcome(result.returncode, result.stdout.decode().splitlines(), result.stderr.decode(), saved)


def convert_every_way(data, options):
    """Checks that a pipe gives just what a file does, and that a check saves nothing."""
    from_file = convert(data, options)
    assert convert(data, options, is_piped=True) == from_file
    for is_piped in [False, True]:
        assert convert(data, options, is_piped, "/dev/null") == from_file._replace(saved=b"before")
    return from_file


def snapshot():
    """Returns everything in this folder and below it, with each file's bytes."""
    return {path: path.is_file() and path.read_bytes() for path in Path().rglob("*")}
