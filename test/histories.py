"""Writes a large history and runs the built program on it, for large.py and long_journals.py.

This file has no #! line, so it isn't run as a script itself.
"""
import datetime
import json
import os
import subprocess
import time

POLICY = os.path.join(os.path.dirname(__file__), "..", "example", "policy.json")


def day(number):
    return str(datetime.date(2027, 1, 1) + datetime.timedelta(number))


def event(on, kind, **fields):
    return json.dumps({"on": day(on), "event": kind, **fields}) + "\n"


def forecast(on, name, amount, days=30):
    return event(on, "forecast", id=name, department="D", currency="EUR", amount=amount,
                 due=day(on + days))


def contract(on, name, amount, days=30):
    return event(on, "contract", id=name, currency="EUR", amount=amount, matures=day(on + days))


def rows_of(title, report):
    """The rows of one section of a report, without its headings, each as a list of words."""
    start = report.index(f"\n{title}\n")
    _title, _headings, *rows = report[start:report.index("\n\n", start)].strip().splitlines()
    return [row.split() for row in rows]


def check(events, as_of, covered, exposed):
    """Runs the program with --journal, checks its totals, and returns the whole report."""
    with open("history.jsonl", "w") as file:
        file.writelines(events)
    started = time.monotonic()
    command = [os.environ["PROGRAM"], POLICY, "history.jsonl", "--as-of", day(as_of), "--journal"]
    report = subprocess.run(command, check=True, capture_output=True, text=True).stdout
    print(f"{events.__name__}: {time.monotonic() - started:.1f} s")
    totals = rows_of("Totals", report)
    assert totals == [["EUR", f"{covered:,}", f"{exposed:,}"]], totals
    return report
