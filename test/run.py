#!/usr/bin/env python3
# Runs the built program, $PROGRAM, against a real HTTP server that stands in for both services:
# on the sample storeroom, on a large one for a whole year, on lines with very many deliveries, on a
# supply with very many old codes, and on one with very many shortages.
import os
import pathlib
import re
import sys
import time
from datetime import date

PROJECT = pathlib.Path(__file__).resolve().parent.parent
sys.path.insert(0, str(PROJECT / "example"))

import demo
import servers
from servers import Records, daily_usage, day

GLOVES = {"code": "GLV", "name": "Gloves"}


# Returns the lines that are printed, with one space between words. Every scene has a shortage.
def report(scene, records, *arguments):
    started = time.monotonic()
    run = servers.run(records, [os.environ["PROGRAM"], *arguments], capture_output=True, text=True)
    print(f"{scene} took {time.monotonic() - started:.1f} s")
    assert run.returncode == 1 and run.stderr == "", (run.returncode, run.stderr)
    return [" ".join(line.split()) for line in run.stdout.splitlines()]


# Returns just the plan's rows.
def plan(scene, records, *arguments):
    lines = report(scene, records, "--plan", *arguments)
    return lines[lines.index("Needed by Supply If nothing is done To do") + 1 :]


def small_storeroom():
    assert report("the sample", demo.STOREROOM, "--weeks", "2") == [
        f"From {day(0)} through {day(13)}, 3 of 4 supplies will run short.",
        "",
        "Short from Through Days of cover Supply Short by Order to chase",
        f"{day(6)} {day(8)} 6 GLV-M Gloves, M 500 PO-81 line 1: 2,000 promised for {day(9)}",
        f"{day(10)} {day(13)} 10 DRS-1 Dressings 48 none would help, so order more",
        f"{day(11)} {day(13)} 11 IV-1 IV tubing 30 PO-84 line 2: 100 with no promised date",
        "",
        "Substitute from Through Supply Items Covered by",
        f"{day(5)} {day(6)} GLV-M Gloves, M 300 GLV-L Gloves, L",
    ]


# README.md shows what the sample printed on one day, so its dates are moved to begin today.
def readme_example():
    readme = (PROJECT / "README.md").read_text()
    arguments = re.search(r"python3 example/demo.py tmp/main (.*)", readme)[1].split()
    shown = re.search(r"```text\n(From (\S+) .*?)```", readme, re.DOTALL)
    then = date.fromisoformat(shown[2])
    expected = re.sub(r"\d{4}-\d\d-\d\d", lambda old: day((date.fromisoformat(old[0]) - then).days), shown[1])

    run = servers.run(demo.STOREROOM, [os.environ["PROGRAM"], *arguments], capture_output=True, text=True)
    assert (run.returncode, run.stdout) == (1, expected), run


# Half of the supplies have no stock, and ask three of the others for a loan on every day of the year.
def large_storeroom(pairs=1000):
    empty = [f"E{n}" for n in range(pairs)]
    stocked = [f"S{n}" for n in range(pairs)]
    items = [{"code": code, "name": "Stocked"} for code in stocked] + [
        {"code": code, "name": "Empty", "substitutes": [stocked[n - back] for back in range(3)]}
        for n, code in enumerate(empty)
    ]
    usage = [used for code in empty + stocked for used in daily_usage(code, 10)]
    lots = [
        {"id": f"{code}-{n}", "item": code, "quantity": 250, "unit": "each", "expires": day(400 + n)}
        for code in stocked
        for n in range(20)
    ]
    open_lines = [
        {"order": f"PO-{code}", "line": 1, "item": code, "unit": "each", "ordered": 9, "delivered": 0}
        for code in empty
    ]
    records = Records(items, usage, lots, open_lines)

    lines = report(f"{2 * pairs} supplies for a year", records, "--weeks", "52")

    # Each stocked supply can spare 5,000 - 3,640, which lasts its borrower 136 days.
    shortages = [line.split() for line in lines if "with no promised date" in line]
    assert len(shortages) == pairs
    assert all(row[:3] == [day(136), day(363), "136"] and row[5] == "2,280" for row in shortages)

    assert plan("their plan", records, "--weeks", "52") == [
        f"{day(0)} {code} Empty short from {day(136)} {to_do}"
        for code in sorted(empty)
        for to_do in [f"Chase PO-{code} line 1: 9 with no promised date", "Order 3,631 items"]
    ]


# The line nearly fills a page of 16 MiB. Each delivery but the last is booked in under its id, and the
# supplier calls as many delivered that never came.
def long_order_line(count=250_000):
    items = [GLOVES]
    usage = daily_usage("GLV", 1)
    deliveries = [{"id": f"D{n}", "quantity": 1, "promised": day(0)} for n in range(count)]
    open_lines = [
        {
            "order": "PO-1", "line": 1, "item": "GLV", "unit": "each", "ordered": 2 * count,
            "delivered": count, "deliveries": deliveries,
        }
    ]
    receipts = {
        "PO-1": [
            {"id": str(n), "order": "PO-1", "line": 1, "delivery": f"D{n}", "quantity": 1, "unit": "each"}
            for n in range(count - 1)
        ]
    }
    records = Records(items, usage, open_lines=open_lines, receipts=receipts)

    assert report(f"{count} deliveries on a line", records)[-1] == (
        f"{day(1)} {day(41)} 1 GLV Gloves 41 PO-1 line 1: {count:,} said to be delivered, but not booked in"
    )


# Each delivery is promised for after the year's end, and has to be chased for one of its days.
def long_plan(count=250_000, daily=687):
    items = [{**GLOVES, "per_box": 50, "lead_days": 363}]
    usage = daily_usage("GLV", daily)
    dates = [400 + n * 7 % 1000 for n in range(count)]
    open_lines = [
        {
            "order": "PO-1", "line": 1, "item": "GLV", "unit": "each", "ordered": count, "delivered": 0,
            "deliveries": [{"quantity": 1, "promised": day(date)} for date in dates],
        }
    ]
    records = Records(items, usage, open_lines=open_lines)

    supply = f"GLV Gloves short from {day(0)}"
    assert plan(f"a plan of {count} chases", records, "--weeks", "52") == [
        f"{day(n // daily)} {supply} Chase PO-1 line 1: 1 promised for {day(date)}"
        for n, date in enumerate(sorted(dates))
    ] + [f"{day(363)} {supply} Order 2 boxes (100 items) by {day(0)}"]


# The item nearly fills a page of 16 MiB. Every tenth old code has a lot of one, and the last has the usage.
def many_old_codes(count=1_400_000):
    codes = [f"X{n}" for n in range(count)]
    items = [{**GLOVES, "old_codes": codes}]
    usage = daily_usage(codes[-1], count // 100)
    lots = [{"id": code, "item": code, "quantity": 1, "unit": "each"} for code in codes[::10]]

    assert plan(f"{count} old codes", Records(items, usage, lots), "--weeks", "52") == [
        f"{day(10)} GLV Gloves short from {day(10)} Order {354 * count // 100:,} items"
    ]


# Each even day's need comes on that day, so each odd day is a shortage. The other parts are overdue,
# and none may be named twice. Only one week of the history has any usage.
def many_shortages(count=250_000):
    items = [GLOVES]
    usage = daily_usage("GLV", 1)[:7]
    dates = [*range(0, 364, 2)] + [-1] * (count - 181) + [-2] * 181
    deliveries = [{"quantity": 1, "promised": day(date)} for date in dates]
    line = {"line": 1, "item": "GLV", "unit": "each", "delivered": 0}
    open_lines = [
        {**line, "order": "PO-1", "ordered": len(dates), "deliveries": deliveries},
        {**line, "order": "PO-2", "ordered": 0, "deliveries": deliveries[:1]},
    ]
    records = Records(items, usage, open_lines=open_lines)

    lines = report(f"182 shortages with {count} parts", records, "--weeks", "52", "--history", "52")
    assert lines[3:] == [
        f"{day(2 * n + 1)} {day(2 * n + 1)} {'again' if n else 1} GLV Gloves 1 "
        f"PO-1 line 1: 1 overdue since {day(-2 if n < 181 else -1)}"
        for n in range(182)
    ] + [
        "",
        "Averaged without its unused weeks: GLV",
        "",
        "Promised more than was ordered, so check the dates: PO-2 line 1",
    ]


small_storeroom()
readme_example()
large_storeroom()
long_order_line()
long_plan()
many_old_codes()
many_shortages()
