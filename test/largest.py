#!/usr/bin/env python3
"""Runs every command of the built program, $PROGRAM, on a junction that fills the file's tables."""
import itertools
import os
import random
import subprocess
from pathlib import Path

DAYS = ["mon", "tue", "wed", "thu", "fri", "sat", "sun"]


def clock(minute):
    return f"{minute // 60:02}:{minute % 60:02}"


def largest_plan(step_count=255):
    """All 32 movements conflict, all 256 plans have that many steps, and every minute has its own period."""
    rng = random.Random(1)
    lines = ["junction largest"]
    lines += [f"movement m{n} traffic amber 0" for n in range(32)]
    lines += [f"conflict m{a} m{b} clearance 0" for a, b in itertools.combinations(range(32), 2)]
    lines += [f"stage s{n} m{n % 32}" for n in range(256)]
    for plan in range(256):
        lines.append(f"plan p{plan} cycle {step_count}")
        lines += [f"step s{rng.randrange(256)} clearance 0 green 1" for _ in range(step_count)]
    for day in DAYS:
        lines.append(f"schedule {day} {day}")
        lines += [f"period {clock(n)}-{clock(n + 1)} p{rng.randrange(256)}" for n in range(1440)]
    return "\n".join(lines)


def plan_with_many_cautions():
    """Each of 256 plans serves one of 32 movements that all conflict, and just one is scheduled."""
    lines = ["junction cautions"]
    lines += [f"movement m{n} traffic amber 255" for n in range(32)]
    lines += [f"conflict m{a} m{b} clearance 255" for a, b in itertools.combinations(range(32), 2)]
    lines += [f"stage s{n} m{n}" for n in range(32)]
    for plan in range(256):
        lines += [f"plan p{plan} cycle 255", f"step s{plan % 32} clearance 254 green 1"]
    return "\n".join(lines + ["schedule daily mon-sun", "period 00:00-24:00 p0"])


def plan_with_longest_chain(minimum):
    """All 32 movements stay green through 254 plans of 1 s each, which run in turn."""
    lines = ["junction chain"]
    lines += [f"movement m{n} traffic amber 0 min-green {minimum}" for n in range(32)]
    lines += ["stage all " + " ".join(f"m{n}" for n in range(32)), "stage stop"]
    for plan in range(256):
        lines += [f"plan p{plan} cycle 1", f"step {'all' if plan < 254 else 'stop'} clearance 0 green 1"]
    lines.append("schedule daily mon-sun")
    return "\n".join(lines + [f"period {clock(n)}-{clock(n + 1)} p{min(n, 255)}" for n in range(1440)])


def plan_with_most_overnight_periods():
    """All 65,535 periods run past midnight on every day, so each but the first overlaps on both sides."""
    lines = ["junction nights", "stage dark", "plan p cycle 1", "step dark clearance 0 green 1"]
    lines += ["schedule daily mon-sun", "period 12:00-11:59 p"]
    return "\n".join(lines + [f"period {clock(721 + n % 719)}-{clock(1 + n // 719)} p" for n in range(65_534)])


def run(*arguments, exit_code=0):
    done = subprocess.run([os.environ["PROGRAM"], *arguments], capture_output=True, encoding="utf-8")
    assert done.returncode == exit_code, (arguments, done.returncode, done.stderr)
    return done.stdout


text = largest_plan()
Path("largest.txt").write_text(text)
assert "0 violations in 256 plans" in run("build", "largest.txt", "-o", "largest.sig")
assert run("show", "largest.sig").split() == text.split()
assert run("chart", "largest.sig").count("cycle 255 s") == 256
assert run("week", "largest.sig").count("\n") > 20_000

Path("unsafe.txt").write_text(text.replace("m0 m1 clearance 0", "m0 m1 clearance 1"))
assert "1 s too short in the change from" in run("audit", "unsafe.txt", exit_code=1)

Path("cautions.txt").write_text(plan_with_many_cautions())
assert f"; {256 * 248:,} cautions\n" in run("build", "cautions.txt", "-o", "cautions.sig")

Path("limits.txt").write_text(text.replace("amber 0", "amber 0 min-green 2 max-wait 200"))
report = run("audit", "limits.txt", exit_code=1)
assert "the green is 1 s too short" in report and "too long in the change from" in report

Path("chain.txt").write_text(plan_with_longest_chain(254))
run("build", "chain.txt", "-o", "chain.sig")
Path("chain.txt").write_text(plan_with_longest_chain(255))
assert run("audit", "chain.txt", exit_code=1).count("loses green at second 0, after 254 s") == 32

# Each day's last minute is joined to the next day's first.
joined = largest_plan(step_count=1).replace("-24:00", "-00:01")
overnight = "\n".join(line for line in joined.splitlines() if "00:00-" not in line)
Path("overnight.txt").write_text(overnight)
assert "0 violations in 256 plans" in run("build", "overnight.txt", "-o", "overnight.sig")
assert Path("overnight.sig").read_bytes()[4] == 5
assert run("show", "overnight.sig").split() == overnight.split()

Path("nights.txt").write_text(plan_with_most_overnight_periods())
report = run("audit", "nights.txt", exit_code=1)
assert report.count("is scheduled more than once") == 2 * 65_534
assert "period 12:00-11:59 (p): mon-sun 11:59-12:00 has no plan" in report
