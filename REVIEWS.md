# Reviews

## 2027-01-07
Read the code, the claims and the guards. Ran the built program on 500 random weeks against a new
simulator, 4,000 damaged files, 1,500 junctions with odd Unicode names and the largest tables. Also
tried pipes, links, full devices, and files that were empty, doubled or cut short. No verdict was
wrong, and nothing panicked.

### Bugs, both since fixed
1. **A build to standard output is corrupt, and exits with 0.**
   `sigplan build examples/mill-road.txt -o /dev/stdout > mill.sig`, or the same into a pipe, should
   give the file's 241 bytes or an error (NOTES.md, rule 5). It gave 321, with the audit's summary
   before them and `wrote /dev/stdout (241 bytes)` after. `sigplan audit mill.sig` can't read that.
2. **An early green is reported again for each change to its plan.** In examples/mill-road.txt, make
   line 22 `step main clearance 5 green 19`, and audit it. Three greens are early in night's own
   cycle, and NOTES.md says that those aren't repeated for a change. It counted 6 violations, and
   listed each of the three again "in the change from day", with the same step, second and shortfall.

### Questions for the owner, all since settled
SPEC.md doesn't settle these. Each was tried, and could hurt a user. NOTES.md and the limits in
README.md have the answers.
1. **Should a clock change be audited?** Give examples/unsafe-change.txt a plan that serves only
   `road`, from 02:00 to 03:00, between night and day. It builds. If daylight saving skips that hour,
   buses get green 5 s after the crossing, which needs 9 s. Auditing every pair of plans would cover
   that and manual overrides, but would refuse junctions that rely on such a linking plan.
2. **Should `chart --after` audit a change that isn't scheduled?** For that same junction,
   `chart day --after night` draws the short clearance with no warning, and exits with 0.
3. **Should there be minimum greens and reds?** A 1 s green for a crossing passes. So does a movement
   that's off for just 1 s, and returns to green partway through its own 3 s of amber.
4. **Should upgrading an old file warn that it has no checksum?** Of the 840 ways to flip one bit of
   examples/old-bridge-rev1.sig, 331 pass the audit, and one of those lowers the stated clearance from
   12 s to 4 s. `build` would give such a file a good checksum.
5. **Should a text plan have a closing line?** Move examples/unsafe-change.txt's conflicts to its
   end and cut off the last, and it builds. Nothing can tell that a conflict is missing.
6. **Should the audit count how many cycles a plan runs for?** It refuses two kinds of junction that
   are safe as scheduled. One has a 60 s plan in a one-minute period, which so runs just once, and
   would be unsafe only if it ran twice. The other has an hour of a 60 s all-red plan between two
   movements that need 70 s. Counting would accept both.
7. **Should a change's chart show the plans before the old one?** If that all-red plan gets just one
   minute, the chart of the change from it still shows it for 80 s, and so leaves out the green that
   the audit reports. The chart does warn of the violation.

## 2027-01-08
No bug found. Read the code and the claims, and tried the built program on:
- 12,000 random junctions with limits, short cycles and overnight periods, against a new model written
  from NOTES.md and FORMAT.md. Violations, cautions, cited lines, charts, weeks and bytes all agreed.
- 4,000 damaged files, with any checksum mended, and a revision 5 file cut short at every byte. Also
  wrong revision numbers, and periods that start or end at 00:00, 00:01, 23:59 or 24:00.
- Odd names, a byte-order mark, links, pipes, full devices, `show` piped into `build`, and two builds
  replacing a file while it's audited.
- The largest tables, which build in 7 s, or take 28 s to refuse if every step is as long as it can be.

### Questions for the owner, both since settled
README.md named both gaps, and they looked deliberate. Each was tried, and could hurt a user.
1. **Should a caution follow a green or a clearance into the next scheduled change?** This junction
   has no violation and no caution. But suppose that daylight saving skips 02:00-03:00, and a cycle of
   `day` starts at 01:59:55. Then `hold` runs once, and the crossing gets 5 s of green where it needs
   20 s. The audit reports just that if the 02:00 period names `day`.

       junction Two changes
       movement road traffic amber 3
       movement walk pedestrian flashing 4 min-green 20
       conflict road walk clearance 5
       stage road road
       stage walk walk
       plan day cycle 60
         step road clearance 5 green 55
       plan link cycle 60
         step walk clearance 5 green 55
       plan hold cycle 10
         step walk clearance 5 green 5
       schedule daily mon-sun
         period 02:00-03:00 link
         period 03:00-03:01 hold
         period 03:01-02:00 day

2. **Should a text plan that stops partway through a line get a warning?** It's settled that there's
   no closing line, but a cut can also lower a clearance. In examples/unsafe-change.txt, remove line
   10 and end the file with `conflict buses walk clearance 5 back 9`. That's refused. Cut off its last
   8 bytes, and it builds with 5 s each way. The only sign is the missing final line break.

## 2027-01-08, again
One minor bug, in saving. No verdict was wrong, and nothing panicked. Looked where the last review
didn't, and tried the built program on:
- 10,000 random junctions with times up to 255 s, up to 32 movements, and periods of a minute or two
  around midnight and the end of the week. Weeks, charts and cautions agreed with a new model, and no
  early green that it found went unreported. Each was also read as a binary file with its steps and
  periods shuffled, and the right rows and bytes were cited.
- The 5,000 of those with no overnight period, against the program as it was before that ticket, and
  those with no limits against the one before that too. Reports, exit codes and bytes were the same.
- 1,000 builds with a signal sent at a random moment, a limit on file size, closed streams, sockets, open
  descriptors and hard links. Also names that look like options, odd numbers and other encodings.
- 8 million cautions, which take 13 s and 13 MB, and a plan with 5 million comment lines.

### Bug, since fixed
1. **A failed build empties the old file, if the output is named through an open descriptor.** That's
   rare, and the build does report its failure. Here `ulimit` stands in for a full disk.

       sigplan build examples/mill-road.txt -o mill.sig
       (ulimit -f 0; sigplan build examples/mill-road.txt -o /dev/fd/3 3<>mill.sig) 2>&1 | cat

   mill.sig should keep its 241 bytes, since a build that fails leaves the old file whole (NOTES.md,
   rule 5). The build said `/dev/fd/3: it's too large` and exited with 2, and mill.sig had 0 bytes.
   The same happens with `3>>mill.sig`, and with `-o /dev/fd/4/mill.sig 4<.`. The file survives
   `-o mill.sig` and `-o /dev/stdout >>mill.sig`.

### Questions for the owner, all since settled
NOTES.md or FORMAT.md allowed each of these. Each was tried, and could hurt a user.
1. **Should `build` refuse to replace a text plan?** With the names swapped, as in
   `sigplan build mill.sig -o mill.txt`, it replaces the plan with a binary file and exits with 0.
   The plan's comments are lost, and so is every edit since mill.sig was built.
2. **Should a period that can be skipped get a warning?** Schedule a 120 s plan for `08:31-08:30`,
   and a crossing's 60 s plan for `08:30-08:31`. There's no violation or caution, and `week` lists the
   change to the crossing's plan. But if a cycle starts at 08:29:30, one does so every day, and that
   plan never runs.
3. **Should a junction's name be able to hold `#`?** `junction Signal #12 Mill Road` builds without a
   warning as `Signal`, so numbered junctions all get the same name in their files.
