#!/usr/bin/env python3
"""Runs large histories through the built program, and checks the totals that it reports."""
from histories import check, contract, day, event, forecast


def many_trades(count):
    """A hundred trades a day share a contract. Each shrinks, and is paid 30 days later."""
    for n in range(count):
        today = n // 100
        if n % 100 == 0:
            yield contract(today, f"C{today}", 100 * 95)
        yield forecast(today, f"F{n}", 100)
        yield event(today, "link", id=f"L{n}", contract=f"C{today}", forecast=f"F{n}", amount=80)
        yield event(today, "resize", forecast=f"F{n}", amount=90)
        if n >= 3000:
            yield event(today, "invoice", forecast=f"F{n - 3000}", amount=90)


def many_links(count):
    """One trade has all the links, and then loses a fifth of them."""
    yield forecast(0, "F", count)
    yield contract(0, "C", count)
    for n in range(count):
        yield event(0, "link", id=f"L{n}", contract="C", forecast="F", amount=1)
    yield event(0, "resize", forecast="F", amount=count * 4 // 5)


def many_suspensions(count):
    """One department has all the trades, and a hundred of their links are to start on each day from
    day 200. It's suspended afresh a hundred times a day, so only the last 111 days' links start."""
    last_start = 199 + count // 100
    yield contract(0, "C", count * 80, days=last_start)
    for n in range(count):
        yield forecast(0, f"F{n}", 100, days=last_start)
        yield event(0, "link", id=f"L{n}", contract="C", forecast=f"F{n}", amount=80,
                    starts=day(200 + n // 100))
    for n in range(count):
        yield forecast(n // 100, f"X{n}", 1)
        yield event(n // 100, "cancel", forecast=f"X{n}")


def many_rolls(count):
    """A hundred trades a day share a contract. Each is rolled to one of its own, and paid late."""
    for n in range(count):
        today = n // 100
        if n % 100 == 0:
            yield contract(today, f"C{today}", 100 * 80)
        yield forecast(today, f"F{n}", 100)
        yield event(today, "link", id=f"L{n}", contract=f"C{today}", forecast=f"F{n}", amount=80)
        yield event(today, "roll", id=f"R{n}", forecast=f"F{n}", due=day(today + 60),
                    links=[f"L{n}"])
        if n >= 6000:
            yield event(today, "invoice", forecast=f"F{n - 6000}", amount=100)


def one_link_rolled(count):
    """One link settles a unit and is rolled, again and again, a hundred times a day."""
    yield forecast(0, "F", count + 7, days=0)
    yield contract(0, "C", count + 7, days=0)
    yield event(0, "link", id="L", contract="C", forecast="F", amount=count + 7)
    for n in range(count):
        yield event(n // 100, "invoice", forecast="F", amount=1)
        yield event(n // 100, "roll", id=f"R{n}", forecast="F", due=day(n // 100 + 1))


def many_links_rolled(count):
    """One trade has all the links, and one roll names them all."""
    yield from many_links(count)
    yield event(0, "roll", id="R", forecast="F", due=day(60), links=[f"L{n}" for n in range(count)])


def many_reassignments(count):
    """Every trade has a link that waits until day 200, and leaves for a department of its own or
    for E. Then D and E are suspended, which breaks only the links that went to E."""
    yield contract(0, "C", count * 80, days=200)
    for n in range(count):
        yield forecast(0, f"F{n}", 100, days=200)
        yield event(0, "link", id=f"L{n}", contract="C", forecast=f"F{n}", amount=80, starts=day(200))
        yield event(0, "reassign", forecast=f"F{n}", department="E" if n % 4 == 0 else f"E{n}")
    for n, department in enumerate("DDEE"):
        yield forecast(150, f"X{n}", 1)
        yield event(150, "reassign", forecast=f"X{n}", department=department)
        yield event(150, "cancel", forecast=f"X{n}")


def one_trade_reassigned(count):
    """One trade with a waiting link goes back and forth, a hundred times a day."""
    last = count // 100
    yield forecast(0, "F", 100, days=last)
    yield contract(0, "C", 80, days=last)
    yield event(0, "link", id="L", contract="C", forecast="F", amount=80, starts=day(last))
    for n in range(count):
        yield event(n // 100, "reassign", forecast="F", department="ED"[n % 2])


check(many_trades(250_000), as_of=2499, covered=3000 * 80, exposed=3000 * 10)
check(many_suspensions(250_000), as_of=2699, covered=11_100 * 80, exposed=25_000_000 - 11_100 * 80)
check(many_links(10_000), as_of=0, covered=8000, exposed=0)
check(many_rolls(250_000), as_of=2499, covered=6000 * 80, exposed=6000 * 20)
check(one_link_rolled(500_000), as_of=4999, covered=7, exposed=0)
check(many_links_rolled(10_000), as_of=0, covered=8000, exposed=0)
check(many_reassignments(333_332), as_of=200, covered=249_999 * 80,
      exposed=33_333_200 - 249_999 * 80)
check(one_trade_reassigned(1_000_000), as_of=10_000, covered=80, exposed=20)
