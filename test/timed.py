"""Times the built program. A run is compared with a like one that's known to be quick, and by
processor time, so that neither a slow machine nor a busy one matters."""
import resource

from program import run


def processor_seconds():
    usage = resource.getrusage(resource.RUSAGE_CHILDREN)
    return usage.ru_utime + usage.ru_stime


def timed(letters, arguments, timeout=None):
    before = processor_seconds()
    report = run(letters, arguments, exit_codes=(0, 1), timeout=timeout)
    return report, processor_seconds() - before


def report_within(usual_seconds, letters, arguments):
    """The report, which may take up to three times as long as usual."""
    report, seconds = timed(letters, arguments, timeout=20 * usual_seconds)
    assert seconds <= 3 * usual_seconds, f"{arguments} took {seconds:.1f} s, not {usual_seconds:.1f}"
    return report
