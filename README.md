# sigplan

sigplan is a command for the engineers who time traffic signals. You describe a junction in a text
file, and sigplan works out its lights second by second, through every cycle and every scheduled change
of plan. If they're safe, it builds the junction's binary timing file. If they aren't, it lists each
*violation*, and names the line that's responsible.

A junction is described in these terms:
- A **movement** is a stream of traffic, or a pedestrian crossing, that has its own signal. After its
  green, traffic gets amber and a crossing flashes.
- A **conflict** is a pair of movements that must never be green together. It states a **clearance**
  each way, which is the time from the end of one's green to the start of the other's. That time
  includes the amber or flashing.
- A **stage** is a set of movements that get green together.
- A **plan** is a cycle of steps that repeats. Each **step** is a clearance followed by a stage's green.
- A **schedule** has **periods**, which say which plan runs at which times on the schedule's days.

The text file that holds all of these is called a *text plan*. [FORMAT.md](FORMAT.md) describes each
of its lines, and the binary file.

## Building a first file
Build the program in this folder, where all the examples below run as they're shown.

    stet build && cp tmp/main sigplan

Here's a whole text plan, for a road with a crossing. Its times are in seconds. The conflict asks for
5 s between the road's green and the crossing's, and for 6 s the other way.

    $ cat examples/ferry-draft.txt
    junction Ferry Lane
    movement road traffic amber 3
    movement walk pedestrian flashing 4
    conflict road walk clearance 5 back 6
    stage road road
    stage walk walk
    plan day cycle 30
      step road clearance 6 green 13
      step walk clearance 2 green 9
    schedule daily mon-sun
      period 00:00-24:00 day

It has a mistake, so sigplan refuses to build it.

    $ ./sigplan build examples/ferry-draft.txt -o ferry.sig
    examples/ferry-draft.txt: line 9: plan day, step 2 (walk): the clearance is 3 s too short
      walk gets green at second 21, 2 s after road lost it
      the conflict at line 4 needs 5 s
    examples/ferry-draft.txt: 1 violation in 1 plan and 0 plan changes
    sigplan: ferry.sig wasn't written

The step at line 9 leaves only 2 s before the crossing's green. Give it 5 s, and take the difference
from its green, since the steps have to add up to the 30 s cycle. The plan then builds.

    $ sed 's/clearance 2 green 9/clearance 5 green 6/' examples/ferry-draft.txt > ferry.txt
    $ ./sigplan build ferry.txt -o ferry.sig
    ferry.txt: 0 violations in 1 plan and 0 plan changes
    wrote ferry.sig (96 bytes)

A chart shows the lights that the new file gives, with a column for each second.

    $ ./sigplan chart ferry.sig
    Plan day, cycle 30 s
    second  0         10        20
    stage         road              walk    green
    road    ······█████████████▒▒▒········  6-19
    walk    ░░░░····················██████  24-30

    █ green  ▒ amber  ░ flashing  · red

## Commands
Every command takes either a text plan or a binary file of any revision.

| Command | What it does |
|-|-|
| `sigplan build FILE -o OUT` | Audits the junction, and writes its binary file if there are no violations. This also upgrades an older revision, such as examples/old-bridge-rev1.sig. |
| `sigplan audit FILE` | Lists the violations or cautions. Each names a line of a text plan, or the table, row and byte of a binary file. |
| `sigplan chart FILE [PLAN]` | Draws the lights of one plan, or of every plan. |
| `sigplan chart FILE [PLAN] --after OLD` | Draws the change from the plan OLD. |
| `sigplan week FILE` | Lists each day's plans, and the changes between them. |
| `sigplan show FILE` | Prints the junction as a text plan, without auditing it. |

A command exits with 1 for violations, and with 2 for a bad command line or a file that it can't read,
understand or write. If it succeeds but can't print, as on a full disk, it exits with 101. Every
command warns of a text plan whose last line has no line break, since it may have been cut short.

`build` only replaces a file that's empty or begins as a binary junction file does, even a damaged
one. It refuses any other before auditing, and also one that it can't read. A build that fails leaves
the old file whole, so a file that's named by a descriptor, as in `-o /dev/fd/3`, is refused. You can
build to `/dev/null`, or to standard output as `/dev/stdout` or `/dev/fd/1`, which isn't protected.

## How plans run
A movement that's in the stages on both sides of a clearance stays green through it. When a cycle ends,
the plan that's scheduled for that second runs next, so the new plan's first clearance is the one that
protects the change. [NOTES.md](NOTES.md) has the finer rules.

Two plans can each be safe alone, and still be unsafe in the change from one to the other.

    $ ./sigplan audit examples/unsafe-change.txt
    examples/unsafe-change.txt: line 21: plan day, step 1 (buses): the clearance is 4 s too short in the change from night
      buses gets green at second 5, 5 s after walk lost it in plan night
      the conflict at line 10 needs 9 s
    examples/unsafe-change.txt: 1 violation in 2 plans and 2 plan changes

### Overnight periods
Every minute of the week needs exactly one plan. A period can run past midnight, as `22:00-07:00` does.
It starts on each of its schedule's days and ends on the next, so Sunday's night runs into Monday.

If weekdays and weekends start their mornings at different times, the nights need schedules of their
own. Under `mon-fri`, Friday's night would end at 07:00 on Saturday, two hours before that day's plan
starts. So list each night under the day before the morning that it leads into.

    $ tail -n 8 examples/ferry-nights.txt
    schedule weekdays mon-fri
      period 07:00-22:00 day
    schedule weeknights sun-thu
      period 22:00-07:00 night
    schedule weekends sat-sun
      period 09:00-22:00 day
    schedule weekend-nights fri-sat
      period 22:00-09:00 night
    $ ./sigplan week examples/ferry-nights.txt
    days     time         plan   cycle
    mon-fri  00:00-07:00  night   24 s
             07:00-22:00  day     30 s
             22:00-24:00  night   24 s
    sat-sun  00:00-09:00  night   24 s
             09:00-22:00  day     30 s
             22:00-24:00  night   24 s

    from   to     due
    night  day    mon-fri 07:00; sat-sun 09:00
    day    night  mon-sun 22:00

### Minimum greens and longest waits
A movement can state a minimum green, a longest wait or both. A wait runs from the end of one green to
the start of the next, and both are measured across the ends of cycles and changes of plan. This gives
both to the side road of a crossroads.

    $ sed '/^movement side/s/$/ min-green 7 max-wait 90/' examples/mill-road.txt > mill.txt
    $ ./sigplan audit mill.txt
    mill.txt: line 28: plan day, step 3 (cross): the wait is 4 s too long in the change from peak
      side gets green at second 46, after 94 s
      the movement at line 7 allows a wait of 90 s
    mill.txt: 1 violation in 3 plans and 4 plan changes

### Cautions
Daylight saving or an operator can cause a change that the schedule can't. If a junction has no
violations, each clearance, amber or flashing that such a change would cut short gets a *caution*,
which doesn't stop a build. So does a short green or a long wait.

    $ ./sigplan audit examples/linking-plan.txt
    examples/linking-plan.txt: line 15: plan day, step 1 (buses): caution: the clearance is 4 s too short in the unscheduled change from night
      buses gets green at second 5, 5 s after walk lost it in plan night
      the conflict at line 7 needs 9 s
    examples/linking-plan.txt: 0 violations in 3 plans and 3 plan changes; 1 caution

## Limits
- Clock jumps and manual changes get only cautions, which cover just one change. They suppose that the
  old plan has been repeating and finishes its cycle, so they don't cover a switch partway through a
  cycle, or a second change, even a scheduled one, while a clearance or a minimum green from the first
  is still running.
- A period that's shorter than the running cycle may be skipped, even every day, with no warning.
- Start-up isn't audited, and minimum reds aren't checked. Nor are the greens and waits of a movement
  that states no limit for them.
- Two movements only conflict if the file says so. Nothing notices a conflict that you've left out.
- A text plan needs no closing line, so a cut between two lines goes unnoticed.
- A name can't hold `#`. `junction Signal #12` is refused, but `junction Signal # 12` is named `Signal`.
- The audit doesn't count a plan's cycles. It supposes that any plan may run once or many times, so
  it can refuse a junction that's safe as scheduled.
- A chart supposes that the old plan was repeating, so it can leave out an earlier plan's green that
  the audit reports.
- Revisions 1 and 2 of the binary file have no checksum, so damage to one can go unnoticed, even if it
  lowers a clearance. `build` warns of that, but gives the upgraded file a good checksum.
- `build` refuses an output that's a symbolic link to a file that doesn't exist.
- `build` refuses a pipe other than standard output, such as `>(cat)`. The one exception is standard
  error, when it's named as `/dev/stderr`.
- `build` looks at the old file again just before it renames the new one over it. If another program
  writes there in that last instant, its work is lost.
- A junction that fills the tables, whose sizes are in FORMAT.md, can take half a minute to audit.

## What's proved, and what isn't
A proof covers every junction, while a test covers only those that were tried.

It's proved that in any file that `build` writes, conflicting movements are never green together, no
clearance, amber or flashing is cut short, and every stated minimum green and longest wait is kept. That
holds through any number of cycles and scheduled changes. Each cycle adds up, and each minute of the
week has one plan. It's also proved that each violation is real and is traced to the right entry,
supposing that any stage may be used and that any plan may run once or many times.

The proofs suppose that your controller runs plans as this page describes, and keeps to its schedule.
They leave out start-up. They also begin from the junction as sigplan has read it. Reading its conflicts
is mostly proved, but reading the rest is only tested, so check a new file with `show`. The wording and
line numbers of reports are only tested too, as is the layout of charts. So is that an audit lists *all*
the violations of an unsafe junction.

### What is proved, and on what conditions
The proofs are about commands that finish, and a controller that behaves as described above. Apart
from those about cautions, they suppose that it follows its schedule. They're about the junction as
this program reads it, and reading anything but its conflicts is only tested.

**Proved of every file that it writes** (src/safety.stet): its junction is *safe*. That means that
these rules hold from any second of the week, through any number of cycles and changes of plan.
- Conflicting movements are never green together, and each gets its stated clearance.
- Each clearance that a conflict states is at least as long as the amber or flashing before it, though
  a step's may be shorter. No movement is ever green while a conflicting one is amber or flashing.
- No movement gets green again before its own amber or flashing has run out.
- No green is shorter than its movement's `min-green`, apart from one that's showing at start-up.
- A movement with a `max-wait` is served by every plan, and after each green gets another within that time.
- Each plan's greens and clearances add up exactly to its cycle length.
- Every minute of the week has exactly one plan.

**Proved of the audit** (src/blame.stet and src/acceptance.stet):
- `audit`, `chart` and `week` only pass a junction that's safe.
- Each violation that it finds is real, and is traced to the entry that's responsible. *Real* supposes
  that any stage may be used, and that any plan may run once or many times. So the schedule's times
  may never cause it.
- A junction that can be read is only refused if it has such a violation.
- A safe junction is accepted if it meets all of these. `build` then saves it, or else fails with an error.
  - No stage holds a conflict, even one that's unused.
  - Every plan would be safe if it kept repeating, even one that's unused or only runs once.
  - No cycle is shorter than a conflict's clearance, an amber or a flashing.
  - A movement that's in all of a plan's stages gets its minimum green from one cycle, not counting
    the first step's clearance.

**Proved of cautions** (src/blame.stet and src/safety.stet):
- If the summary has no violation and no caution, one change from any repeating plan to any other keeps
  every clearance, amber, flashing and limit, for as long as the new plan runs. That doesn't cover a
  second change soon after, even a scheduled one.
- Each caution is real: the schedule can't make that change, and after a cycle of the old plan it
  gives that early green, short green or long wait.
- A junction is never refused just for its cautions, and `build` tries to save its file before it lists any.

**Proved of overnight periods** (src/timetable.stet): one is in force for just the minutes from its
start, on each of its schedule's days, until its end on the next day. If the week adds up, its plan is
the one that's scheduled for all of them.

**Proved of reading,** for the conflicts alone:
- In text, each `conflict` line becomes a conflict between the movements of those names, with the
  stated clearance each way. Splitting the text into words and dropping its comments is only tested.
- In each binary revision, the conflicts are exactly the rows of the file's table
  (src/file_layout.stet).

**Proved of charts:** after its green, a movement is amber or flashing for its stated time, and then
red until it's green again. Choosing the seconds to draw, and laying them out, is only tested.

**Proved of saving** (src/main.stet): `build` only replaces an ordinary file that it has read and found
to be empty or to begin with `89 53 49 47`, and never writes one in place. That leaves out a file that's
also its standard output. That `-o notes >> notes` leaves a text file alone is only tested.

**Checked on every build:** the file holds the junction that was read from the input and audited. Its
bytes are read back and compared with that junction before they're saved.

### What is only tested
Tests check each of these, and no proof does.
- That movements, limits, stages, plans, schedules and periods are read as FORMAT.md says, and that
  each entry has the right line, or row and byte. An independent writer makes 300 random junctions as
  text, and 300 in each revision.
- That `show` and the binary writer give back those same junctions, and that one with no overnight
  period is still written as revision 4, or as revision 3 if it has no limits either.
- That damaged files are refused, as far as that can be noticed in revisions 1 and 2.
- That *every* violation is listed, and not just one. The audit has to agree exactly with a simulated
  controller, which has amber and flashing, on 1,300 random junctions. Where a cycle is shorter than
  a clearance, it's compared with every sequence of the schedule's changes.
- That *every* caution is listed, in order and at its step, and that `chart --after` and a build to
  standard output count them. The list and the chart's counts are compared with a simulated controller.
- That each plan and change lists its *worst* green and wait for each movement, in order, and that a
  change leaves out those that are no worse than in one of its plans alone. Those violations and
  cautions are compared with a simulated controller, on 1,000 random junctions.
- That a report never understates how far a clearance, an amber or a flashing falls short. The proof
  only says that it never overstates that.
- That an upgrade warns of the missing checksum, whichever bit of a sample file is flipped.
- The wording of reports, the places that they cite, and the exit codes.
- Whole charts and the week's listing, which are compared with simulated controllers too. The listing
  has to be the same whether or not periods are split at midnight.
- That no input makes a command panic or hang.
- That a crash or a failing disk leaves either the old file or the new one, and that a write that
  fails leaves the old one, however it's named.
- That an output that may not be replaced is refused before the audit, and that a change to it during
  a build is noticed.
- That a text plan that's cut inside a line is refused or gets a warning, at each byte of a sample.

## Working on the code
`sh .ci/run` proves the claims and runs all the tests. The modules are in src/, and x.tests has the
tests of x.stet. The scripts in test/ run the built program, and one runs this page's examples.

| Job | Modules |
|-|-|
| The commands, which alone use files or print | main, build, verdict, input, output, messages |
| A junction, and its two forms | junction, source, plan_text, plan_file, calendar |
| Its lights and its week | lights, timetable |
| Finding violations and cautions | audit, cautions, fault, clearance, limits, streaks, coverage |
| Putting the results into words | report, chart, week |
| The terms of the claims | safety, blame, limit_terms, file_layout |
| The longer proofs | safety_proof, change_proof, limit_proof, acceptance |
| The tests' models and samples | controller_model, file_model, samples |
