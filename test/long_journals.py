#!/usr/bin/env python3
"""Runs large histories through the built program, and checks what their journals say.

These are apart from large.py only for time. A script should take under a minute, large.py can take
most of one, and scripts run side by side.
"""
from histories import check, contract, day, event, forecast


def many_short_rolls(count):
    """A hundred rolls a day name a link that broke at once. The names have invisible characters."""
    yield forecast(0, "F\u200e", 100)
    yield contract(0, "C", 80)
    yield event(0, "link", id="L\u200b", contract="C", forecast="F\u200e", amount=80)
    yield event(0, "delay", forecast="F\u200e", due=day(60))
    for n in range(count):
        yield event(n // 100, "roll", id=f"R\u00ad{n}", forecast="F\u200e", due=day(n // 100 + 60),
                    links=["L\u200b"])


def one_trade_reopened(count):
    """One trade is canceled and reopened a hundred times a day, and fails each time."""
    yield forecast(0, "F", 100)
    for n in range(count):
        yield event(n // 100, "cancel", forecast="F")
        yield event(n // 100, "resize", forecast="F", amount=100)


report = check(many_short_rolls(999_996), as_of=9999, covered=0, exposed=100)
assert report.split("\n", 2)[1] == f"Events up to that day: 1,000,000, the last on {day(9999)}"
assert report.count(" passes over link L<U+200B>: ") == 999_996

report = check(one_trade_reopened(500_000), as_of=4999, covered=0, exposed=100)
assert report.count("forecast F fails: it shrank too much") == 500_000
