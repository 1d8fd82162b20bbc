# sigplan

Builds and audits binary timing files for traffic signals. It expands every cycle and every scheduled
plan change into second-by-second lights, and traces each violation to the table entry responsible.

    stet build && cp tmp/main sigplan

    ./sigplan build examples/mill-road.txt -o mill.sig        # audit, and write it if it's safe
    ./sigplan audit mill.sig                                  # list the violations or cautions
    ./sigplan chart mill.sig                                  # draw each plan's lights
    ./sigplan chart mill.sig day --after peak                 # draw a change of plan
    ./sigplan week mill.sig                                   # list each day's plans and changes
    ./sigplan show mill.sig                                   # turn it back into text
    ./sigplan build examples/old-bridge-rev1.sig -o new.sig   # upgrade an older revision

Every command takes a text plan or a binary file of any revision, as [FORMAT.md](FORMAT.md) describes
them. It exits with 1 for violations, and with 2 for a bad command line or a file that it can't read,
understand or write. If it succeeds but can't print, as on a full disk, it exits with 101.

`build` only replaces a file that's empty or begins as a binary junction file does, even a damaged
one. It refuses any other before auditing, and also one that it can't read. A build that fails leaves
the old file whole, so a file that's named by a descriptor, as in `-o /dev/fd/3`, is refused. You can
build to `/dev/null`, or to standard output as `/dev/stdout` or `/dev/fd/1`, which isn't protected.

Every command warns of a text plan whose last line has no line break, since it may have been cut short.

## How a plan runs
A plan is a cycle of steps, and a step is a clearance followed by a stage's green. A movement that's
in the stages on both sides of a clearance stays green through it. When a cycle ends, the plan that's
scheduled for that second runs next. [NOTES.md](NOTES.md) lists what this assumes of your controller.

    $ ./sigplan chart mill.sig night
    Plan night, cycle 40 s
    second  0         10        20        30
    stage         main                      cross     green
    north   ······██████████████████▒▒▒·············  6-24
    south   ······██████████████████▒▒▒·············  6-24
    turn    ········································  never
    side    ▒▒▒·····························████████  32-40
    walk    ······██████████████████░░░░············  6-24

    █ green  ▒ amber  ░ flashing  · red

A period can run past midnight. It starts on each of its schedule's days and ends on the next, so
Sunday's night runs into Monday, and under `mon-fri` the last night would end on Saturday.

    schedule daily mon-sun
      period 07:00-22:00 day
      period 22:00-07:00 night

A violation names a line of a text plan, or the table, row and byte of a binary file.

    $ ./sigplan audit examples/unsafe-change.txt
    examples/unsafe-change.txt: line 21: plan day, step 1 (buses): the clearance is 4 s too short in the change from night
      buses gets green at second 5, 5 s after walk lost it in plan night
      the conflict at line 10 needs 9 s
    examples/unsafe-change.txt: 1 violation in 2 plans and 2 plan changes

A movement can state a minimum green, a longest wait or both. A wait runs from the end of one green to
the start of the next, and both are measured across the ends of cycles and changes of plan. With
`movement side traffic amber 3 min-green 7 max-wait 90` in a copy of examples/mill-road.txt:

    $ ./sigplan audit mill.txt
    mill.txt: line 28: plan day, step 3 (cross): the wait is 4 s too long in the change from peak
      side gets green at second 46, after 94 s
      the movement at line 7 allows a wait of 90 s
    mill.txt: 1 violation in 3 plans and 4 plan changes

Daylight saving or an operator can cause a change that the schedule can't. If a junction has no
violations, each clearance, amber or flashing that such a change would cut short gets a *caution*,
which doesn't stop a build. So does a short green or a long wait.

    $ ./sigplan audit examples/linking-plan.txt
    examples/linking-plan.txt: line 15: plan day, step 1 (buses): caution: the clearance is 4 s too short in the unscheduled change from night
      buses gets green at second 5, 5 s after walk lost it in plan night
      the conflict at line 7 needs 9 s
    examples/linking-plan.txt: 0 violations in 3 plans and 3 plan changes; 1 caution

## Limits
- Clock jumps and manual changes get only cautions, which cover just one change. They suppose that the
  old plan has been repeating and finishes its cycle, so they don't cover a switch partway through a
  cycle, or a second change while a clearance or a minimum green from the first is still running.
- A period that's shorter than the running cycle may be skipped, even every day, with no warning.
- Start-up isn't audited, and minimum reds aren't checked. Nor are the greens and waits of a movement
  that states no limit for them.
- Two movements only conflict if the file says so. Nothing notices a conflict that you've left out.
- A text plan needs no closing line, so a cut between two lines goes unnoticed.
- A name can't hold `#`. `junction Signal #12` is refused, but `junction Signal # 12` is named `Signal`.
- `build` looks at the old file again just before it renames the new one over it. If another program
  writes there in that last instant, its work is lost.
- The audit doesn't count a plan's cycles. It supposes that any plan may run once or many times, so
  it can refuse a junction that's safe as scheduled.
- A chart supposes that the old plan was repeating, so it can leave out an earlier plan's green that
  the audit reports.

## What's proved, and what isn't
The proofs are about commands that finish, and a controller that behaves as described above. Apart
from those about cautions, they suppose that it follows its schedule. They're about the junction as
this program reads it, and reading anything but its conflicts is only tested.

**Proved of every file that it writes** (src/safety.stet): its junction is *safe*. That means that
these rules hold from any second of the week, through any number of cycles and changes of plan.
- Conflicting movements are never green together, and each gets its stated clearance.
- Each clearance that a conflict states is at least as long as the amber or flashing before it, though
  a step's may be shorter. No movement is ever green while a conflicting one is amber or flashing.
- No movement gets green again before its own amber or flashing has run out.
- No green is shorter than its movement's `min-green`, apart from one that's showing at start-up.
- A movement with a `max-wait` is served by every plan, and after each green gets another within that time.
- Each plan's greens and clearances add up exactly to its cycle length.
- Every minute of the week has exactly one plan.

**Proved of the audit** (src/blame.stet and src/acceptance.stet):
- `audit`, `chart` and `week` only pass a junction that's safe.
- Each violation that it finds is real, and is traced to the entry that's responsible. *Real* supposes
  that any stage may be used, and that any plan may run once or many times. So the schedule's times
  may never cause it.
- A junction that can be read is only refused if it has such a violation.
- A safe junction is accepted if it meets all of these. `build` then saves it, or else fails with an error.
  - No stage holds a conflict, even one that's unused.
  - Every plan would be safe if it kept repeating, even one that's unused or only runs once.
  - No cycle is shorter than a conflict's clearance, an amber or a flashing.
  - A movement that's in all of a plan's stages gets its minimum green from one cycle, not counting
    the first step's clearance.

**Proved of cautions** (src/blame.stet and src/safety.stet):
- If the summary has no violation and no caution, one change from any repeating plan to any other keeps
  every clearance, amber, flashing and limit, for as long as the new plan runs. That doesn't cover a
  second change soon after, even a scheduled one.
- Each caution is real: the schedule can't make that change, and after a cycle of the old plan it
  gives that early green, short green or long wait.
- A junction is never refused just for its cautions, and `build` tries to save its file before it lists any.

**Proved of overnight periods** (src/timetable.stet): one is in force for just the minutes from its
start, on each of its schedule's days, until its end on the next day. If the week adds up, its plan is
the one that's scheduled for all of them.

**Proved of reading,** for the conflicts alone:
- In text, each `conflict` line becomes a conflict between the movements of those names, with the
  stated clearance each way. Splitting the text into words and dropping its comments is only tested.
- In each binary revision, the conflicts are exactly the rows of the file's table
  (src/file_layout.stet).

**Proved of charts:** after its green, a movement is amber or flashing for its stated time, and then
red until it's green again. Choosing the seconds to draw, and laying them out, is only tested.

**Proved of saving** (src/main.stet): `build` only replaces an ordinary file that it has read and found
to be empty or to begin with `89 53 49 47`, and never writes one in place. That leaves out a file that's
also its standard output. That `-o notes >> notes` leaves a text file alone is only tested.

**Checked on every build:** the file holds the junction that was read from the input and audited. Its
bytes are read back and compared with that junction before they're saved.

**Only tested:**
- That movements, limits, stages, plans, schedules and periods are read as FORMAT.md says, and that
  each entry has the right line, or row and byte. An independent writer makes 300 random junctions as
  text, and 300 in each revision.
- That `show` and the binary writer give back those same junctions, and that one with no overnight
  period is still written as revision 4, or as revision 3 if it has no limits either.
- That damaged files are refused. Revisions 1 and 2 have no checksum, so not all damage to them can
  be noticed, and `build` warns of that whenever it upgrades one.
- That *every* violation is listed, and not just one. The audit has to agree exactly with a simulated
  controller, which has amber and flashing, on 1,300 random junctions. Where a cycle is shorter than
  a clearance, it's compared with every sequence of the schedule's changes.
- That *every* caution is listed, in order and at its step, and that `chart --after` and a build to
  standard output count them. The list and the chart's counts are compared with a simulated controller.
- That each plan and change lists its *worst* green and wait for each movement, in order, and that a
  change leaves out those that are no worse than in one of its plans alone. Those violations and
  cautions are compared with a simulated controller, on 1,000 random junctions.
- That a report never understates how far a clearance, an amber or a flashing falls short. The proof
  only says that it never overstates that.
- That an upgrade warns of the missing checksum, whichever bit of a sample file is flipped.
- The wording of reports, the places that they cite, and the exit codes.
- Whole charts and the week's listing, which are compared with simulated controllers too. The listing
  has to be the same whether or not periods are split at midnight.
- That no input makes a command panic or hang.
- That a crash or a failing disk leaves either the old file or the new one, and that a write that
  fails leaves the old one, however it's named.
- That an output that may not be replaced is refused before the audit, and that a change to it during
  a build is noticed.
- That a text plan that's cut inside a line is refused or gets a warning, at each byte of a sample.
