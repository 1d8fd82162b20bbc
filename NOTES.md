# Notes

## Open questions
None.

## Rules that must always hold
1. No file is written in which conflicting movements are ever green together.
2. No file is written in which a movement gets green before a conflicting one has had its clearance,
   whether inside a cycle, across the end of one, or across a change of plan.
3. In every file that's written, each plan's stage and clearance times add up exactly to its cycle.
4. In every file that's written, every minute of the week has exactly one plan.
5. A file holds just the settings that were audited, and a build that fails leaves the old file whole,
   however it's named, unless it's standard output.
6. Every violation names the table entry that's responsible for it.
7. No file is written in which a movement is green while a conflicting one is amber or flashing.
8. A file is read as the junction that was written in it, and `show` gives back that junction.
9. A junction is only refused for a violation that it has, as the rules below define them.
10. A chart has the lights that the controller shows, and `week` has the changes that it can make.
11. No file is written whose plans or scheduled changes give a movement green again before its own
    amber or flashing has run out. Green straight after the whole of it passes.
12. With no violation and no caution, a change from any repeating plan to any other keeps every
    clearance, amber, flashing, minimum green and longest wait.
13. Every caution is real, and none stops a build or changes an exit code.
14. In every file that's written, no green is shorter than its movement's minimum and no wait is
    longer than its limit, through any number of cycles and scheduled changes.
15. Every short green or long wait that's reported is real, supposing that any plan may run once or
    many times.
16. A junction with no overnight period is written as revision 4, or as revision 3 if it has no
    limits either. What it doesn't use adds nothing to its reports, so approved plans rebuild unchanged.
17. An overnight period schedules its plan for just the minutes from its start, on each of its
    schedule's days, until its end on the next day. Sunday's runs into Monday.
18. A build never replaces a file that holds anything but a binary junction file.
19. A text plan that stops partway through a line is never accepted silently.

## Other rules
- At a scheduled change, the running cycle finishes, and the next one runs whichever plan is scheduled
  at that second. So a period that's shorter than a cycle may be skipped, and the change that skips
  it is audited too.
- A step is a clearance followed by a stage's green, so the incoming plan's first clearance is the one
  that protects a change.
- A clearance includes amber. It runs from the end of one green to the start of the conflicting one,
  and a conflict that states less than the amber is a violation.
- A week has 10,080 minutes. A change that only a clock jump or an operator could cause gets just
  cautions, and start-up isn't audited.
- A stage that holds a conflict is a violation even if nothing uses it. So is a plan that's unsafe
  when it repeats, even if it's unused or only runs for one cycle.
- The audit supposes that any plan may run for just one cycle. So if a cycle is shorter than a
  clearance, an amber or a flashing, it may report a violation across that plan which the schedule
  would never cause. So it may for a minimum green, if a plan keeps that movement green throughout.
- Plan changes aren't audited while a cycle or the week doesn't add up. The summary says so.
- Two periods may not share a minute even if they name the same plan. Two schedules may share a day.
- A green that cuts a clearance, an amber or a flashing short is traced to its own step. One that's
  early in a plan's own cycle isn't repeated for a change to that plan, unless the change makes it worse.
- Within a cycle or a change, short ambers and flashings are listed after the short clearances, by
  movement in file order and then by second.
- Gaps and overlaps are reported by calendar day, so one that passes midnight is split there. A
  report that names an overnight period still gives its times whole.
- A gap is traced to the period before it that day, even one that began the day before, or else to
  the one after it, the day's schedule or the junction. An overlap is traced to the period that starts
  later, and after midnight an overnight period still counts from its start on the day before.
- `week` lists calendar days from 00:00 to 24:00, and each change on the day that it falls due.
- A green is an unbroken run of a movement's green seconds, including clearances that it stays green
  through. A wait runs from the end of one green to the start of the next. Both carry on across cycles
  and changes. Exactly the limit passes, as does a green that never ends.
- Limits are checked for every plan as it repeats, used or not, and for every scheduled change. A
  change's greens and waits are those that end in the new plan's first cycle, second 0 included.
- A plan or a change reports at most one green and one wait for a movement: the worst, and of equals
  the one that ends at the lowest second. A change reports it only if it's worse than the movement's
  worst in the old plan alone, and in the new plan alone.
- A short green is traced to the last step that gives it, or to the new plan's first step if a change
  ends it at second 0. A long wait is traced to the step that ends it.
- In a plan alone, a green that ends with a 40 s cycle ends at second 40, but a wait that ends with
  it ends at second 0, where its green starts. A plan that doesn't add up is measured by its steps.
- A plan that never serves a movement with a `max-wait` has one violation for it, traced to the plan,
  and no change to or from that plan reports that movement's wait. Other movements needn't be served.
- Within a plan or a change, short greens and long waits follow the short ambers and flashings, by
  movement in file order, a green before a wait.
- Unstated limits and minimum reds aren't checked.
- `chart` and `week` print what they can of an unsafe junction, and then warn and exit with 1. `show`
  doesn't audit.
- A caution is a short clearance, amber, flashing or green, or a long wait, in a change that the
  schedule can't make, between any two plans, used or not. It supposes that the old plan has been
  repeating and finishes its cycle, and is about the new plan's first cycle. So a green that the old
  plan holds throughout is never short. A junction that has violations gets no cautions.
- `audit` and `build` list cautions by old plan and then new plan, in file order, and within a change
  as violations go. `chart --after` counts them for each change that it draws, on standard error.
  `week` and `show` never give any.
- A chart supposes that the plan before it has been repeating, however short that plan's period is.
- `show` puts each schedule's periods together, even if a binary file has them mixed. An overnight
  period is one line, under its own schedule. Periods that meet at midnight are never joined.
- Whenever `build` writes a file from revision 1 or 2, it says on standard error that the input has
  no checksum, and still exits with 0.
- `build` refuses an output that's its own input, and then one that it may not replace, before it
  reads the input. It looks at the output again as it saves.
- `-o notes >> notes` is refused if notes holds text, though that's standard output too.
- If `build`'s output is standard output, as with `-o /dev/stdout`, nothing but the file goes there.
  Violations or cautions are then only counted, on standard error.
- Any other ordinary file that's named by a descriptor, as in `-o /dev/fd/3`, is refused after the
  audit, even if it's empty or new.
