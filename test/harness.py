"""What the scripts share: writing a library and its list of bundles, and timing $PROGRAM."""
import os
import resource
import shutil
import subprocess
import time
from collections import namedtuple
from pathlib import Path

# The processor's time depends little on the disk, or on what else the machine is doing.
Run = namedtuple("Run", "output seconds processor_seconds")


def write(path, contents):
    Path(path).parent.mkdir(parents=True, exist_ok=True)
    Path(path).write_bytes(contents.encode() if isinstance(contents, str) else contents)


def write_library(library):
    """Saves each collection's documents, which are given by name, in the folder "library"."""
    for collection, documents in library.items():
        Path("library", collection).mkdir(parents=True)
        for name, text in documents.items():
            write(f"library/{collection}/{name}", text)


def write_bundles(bundles, path="bundles"):
    write(path, "".join(f"{name}: {', '.join(members)}\n" for name, members in bundles.items()))


def run(*arguments):
    """Runs the program, which has to succeed."""
    processor_time = lambda: resource.getrusage(resource.RUSAGE_CHILDREN).ru_utime
    start, processor_start = time.monotonic(), processor_time()
    output = subprocess.check_output([os.environ["PROGRAM"], *arguments])
    return Run(output, time.monotonic() - start, processor_time() - processor_start)


def run_with_bundles(command, bundles):
    """Lists the bundles as b0, b1 and so on in "bundles", and runs a command whose OUT is "out"."""
    write_bundles({f"b{number}": members for number, members in enumerate(bundles)})
    shutil.rmtree("out", ignore_errors=True)
    return run(*command.split(), "out")
