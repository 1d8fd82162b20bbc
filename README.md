# sigplan

Builds and audits binary timing files for traffic signals. It expands every cycle and every scheduled
plan change into second-by-second lights, and traces each violation to the table entry responsible.

    stet build && cp tmp/main sigplan

    ./sigplan build examples/mill-road.txt -o mill.sig        # audit, and write it if it's safe
    ./sigplan audit mill.sig                                  # list the violations
    ./sigplan chart mill.sig                                  # draw each plan's lights
    ./sigplan chart mill.sig day --after peak                 # draw a change of plan
    ./sigplan week mill.sig                                   # list each day's plans and changes
    ./sigplan show mill.sig                                   # turn it back into text
    ./sigplan build examples/old-bridge-rev1.sig -o new.sig   # upgrade an older revision

Every command takes a text plan or a binary file of any revision, as [FORMAT.md](FORMAT.md) describes
them. It exits with 1 for violations, and with 2 for a bad command line or a file that it can't read,
understand or write.

## How a plan runs
A plan is a cycle of steps, and a step is a clearance followed by a stage's green. A movement that's
in the stages on both sides of a clearance stays green through it. When a cycle ends, the plan that's
scheduled for that second runs next. [NOTES.md](NOTES.md) lists what this assumes of your controller.

    $ ./sigplan chart mill.sig night
    Plan night, cycle 40 s
    second  0         10        20        30
    stage         main                      cross     green
    north   ······██████████████████▒▒▒·············  6-24
    south   ······██████████████████▒▒▒·············  6-24
    turn    ········································  never
    side    ▒▒▒·····························████████  32-40
    walk    ······██████████████████░░░░············  6-24

    █ green  ▒ amber  ░ flashing  · red

A violation names a line of a text plan, or the table, row and byte of a binary file.

    $ ./sigplan audit examples/unsafe-change.txt
    examples/unsafe-change.txt: line 21: plan day, step 1 (buses): the clearance is 4 s too short in the change from night
      buses gets green at second 5, 5 s after walk lost it in plan night
      the conflict at line 10 needs 9 s
    examples/unsafe-change.txt: 1 violation in 2 plans and 2 plan changes

## What's proved, and what isn't
**Proved** of every file that it writes, as this program reads that file (src/safety.stet has the
exact wording):
- Conflicting movements are never green together, and each gets its stated clearance, across the
  ends of cycles and changes of plan too. That holds for a controller that runs as described above,
  from any second of the week and for any number of cycles.
- Each plan's greens and clearances add up exactly to its cycle length.
- Every minute of the week has exactly one plan.

**Checked on every build:** the bytes read back as the junction that was audited, before they're saved.

**Only tested:**
- That text plans and each binary revision are read and written as FORMAT.md says, and that damaged
  files are refused. Revisions 1 and 2 have no checksum, so not all damage to them can be noticed.
- That safe junctions are accepted, and that each violation is listed with the right entry. The
  audit is compared with a simulated controller on 1,000 random junctions.
- That a conflict's clearance is at least as long as the amber or flashing before it.
- That a crash or a failing disk leaves either the old file or the new one.
- The charts and the week's listing.
