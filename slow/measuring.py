"""What the scripts that measure false alarms share. Importing this lets them import from test/."""
import contextlib
import os
import sys
import tempfile

sys.path.append(os.path.join(os.path.dirname(os.path.abspath(__file__)), "..", "test"))
from made_up import WING
from trials import count_differing


@contextlib.contextmanager
def program_in_empty_folder():
    """Has the trials run the program that the command line names, in a folder that's removed afterward."""
    os.environ["PROGRAM"] = os.path.abspath(sys.argv[1])
    with tempfile.TemporaryDirectory() as folder:
        os.chdir(folder)
        yield


def measure(title, sites, studies, rate=0.05, shuffles=1999, options=(), marks=WING):
    """Prints the share of false alarms. Fails if it's over `rate` by more than luck gives in 1 trial of 700."""
    counts = count_differing(sites, studies, shuffles, options, marks)

    # If some sites are shifted, the whole may really differ, and only two alike ones make a false alarm.
    alarms = counts.alike_pair if any("shifts" in own for own in sites) else counts.whole
    print(f"{title:72}{alarms / studies:6.1%} of {studies:,}", flush=True)
    assert alarms <= studies * rate + 3 * (studies * rate * (1 - rate)) ** 0.5
