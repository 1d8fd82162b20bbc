# Notes

## Rules that must always hold
1. In every file that's written, through any number of cycles and scheduled changes:
   - No movement is green while a conflicting one is green, amber or flashing.
   - No movement gets green before a conflicting one has had its clearance, or before its own amber or
     flashing has run out.
   - No green is shorter than its movement's minimum, and no wait is longer than its limit.
2. In every file that's written, each plan's stage and clearance times add up exactly to its cycle, and
   every minute of the week has exactly one plan.
3. An overnight period schedules its plan for just the minutes from its start, on each of its
   schedule's days, until its end on the next day. Sunday's runs into Monday.
4. A junction is only refused for a violation that it has, supposing that any plan may run once or many
   times. Every violation that's reported is real in that sense, and names the entry that's responsible.
5. Every caution is real, and none stops a build or changes an exit code. With no violation and no
   caution, a change from any repeating plan to any other keeps every clearance, amber, flashing,
   minimum green and longest wait.
6. A chart has the lights that the controller shows, and `week` has the changes that it can make.
7. A file is read as the junction that was written in it, and `show` gives back that junction. A text
   plan that stops partway through a line is never accepted silently.
8. A file that's written holds just the settings that were audited. So that approved plans rebuild to the
   same bytes, it's revision 4 if it has no overnight period, or revision 3 if it has no limits either.
9. A build never replaces a file that holds anything but a binary junction file. One that fails leaves
   the old file whole, however it's named, unless it's standard output.

## Other rules

### What's a violation
- A conflict that states a clearance shorter than the amber or flashing before it is a violation.
- So is a stage that holds a conflict, even if nothing uses it, and a plan that breaks a rule or a limit
  when it repeats, even if it's unused or only runs for one cycle.
- The change that skips a short period counts as scheduled.
- Supposing that a plan may run just once only matters if its cycle is shorter than a clearance, an
  amber or a flashing, or if it keeps a movement with a minimum green on green throughout. The audit may
  then report a violation across that plan which the schedule would never cause.
- While a cycle or the week doesn't add up, plan changes aren't audited, and the summary says so. A plan
  that doesn't add up is measured by its steps.
- Two periods may not share a minute even if they name the same plan. Two schedules may share a day.
- A green is an unbroken run of a movement's green seconds, including clearances that it stays green
  through. A change's greens and waits are those that end in the new plan's first cycle, second 0
  included.
- Exactly the limit passes, as do a green that never ends and a green straight after the whole of its
  movement's amber or flashing.
- A plan that never serves a movement with a `max-wait` has one violation for it, traced to the plan,
  and no change to or from that plan reports that movement's wait. Other movements needn't be served.

### Reports
- A cycle or a change lists its short clearances first. Short ambers and flashings follow, by movement
  in file order and then by second. Last come short greens and long waits, by movement in file order, a
  green before a wait. Cautions go by old plan and then new plan, in file order, and then the same way.
- A change only reports what it makes worse. An early green has to be worse than in the new plan's own
  cycle, and a short green or a long wait worse than the movement's worst in each of the two plans alone.
- A plan or a change reports at most one green and one wait for a movement: the worst, and of equals
  the one that ends at the lowest second.
- A green that cuts a clearance, an amber or a flashing short is traced to its own step. A short green
  is traced to the last step that gives it, or to the new plan's first step if a change ends it at
  second 0. A long wait is traced to the step that ends it.
- In a plan alone, a green that ends with a 40 s cycle ends at second 40, but a wait that ends with
  it ends at second 0, where its green starts.
- Gaps and overlaps are reported by calendar day, so one that passes midnight is split there. A
  report that names an overnight period still gives its times whole.
- A gap is traced to the period before it that day, even one that began the day before, or else to
  the one after it, the day's schedule or the junction. An overlap is traced to the period that starts
  later, and after midnight an overnight period still counts from its start on the day before.
- Cautions cover the unscheduled changes between any two plans, used or not, and are about the new
  plan's first cycle. A green that the old plan holds throughout is never short. `audit` and `build`
  list them, `chart --after` counts them on standard error for each change that it draws, and `week` and
  `show` give none.

### Commands
- `chart` and `week` print what they can of an unsafe junction, and then warn and exit with 1.
- `week` lists calendar days from 00:00 to 24:00, and each change on the day that it falls due.
- `show` puts each schedule's periods together, even if a binary file has them mixed. An overnight
  period is one line, under its own schedule. Periods that meet at midnight are never joined.
- `build` warns of a missing checksum on standard error, just when it writes a file, and exits with 0.
- Before it reads the input, `build` refuses an output that's that input, and then one that it may not
  replace. That covers `-o notes >> notes` if notes holds text, though it's standard output too. A file
  that it could replace but for being named by a descriptor, even an empty or new one, is refused after
  the audit.
- If `build`'s output is standard output, as with `-o /dev/stdout`, nothing but the file goes there.
  Violations or cautions are then only counted, on standard error.
