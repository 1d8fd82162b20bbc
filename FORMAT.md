# File formats

## Text plans
A plan is UTF-8, with one table entry on each line. `#` starts a comment, and indentation means
nothing. A line ends with LF or CR LF, and one with any other kind of line break inside it is
refused, as is one that isn't UTF-8. A last line with no line break is read, with a warning that the
plan may have been cut short. examples/mill-road.txt is a whole plan.

| Line | Meaning |
|-|-|
| `junction NAME` | Comes first. This name may have several words. |
| `movement NAME traffic amber S` | A stream of traffic, which shows S seconds of amber after green. |
| `movement NAME pedestrian flashing S` | A crossing, which flashes for S seconds after green. |
| `conflict A B clearance S back T` | B's green starts at least S seconds after A's has ended, and A's at least T after B's. Without `back T`, it's S both ways. |
| `stage NAME MOVEMENT...` | Movements that get green together. With none, it's an all-red stage. |
| `plan NAME cycle S` | A plan, whose steps follow. It needs at least one. |
| `step STAGE clearance S green T` | S seconds of clearance that lead into the stage, and then T seconds of its green. |
| `schedule NAME DAYS` | A daily schedule, whose periods follow. DAYS looks like `mon-fri`, `tue,sat` or `sun-thu`. |
| `period HH:MM-HH:MM PLAN` | Runs the plan from the first time until just before the second, which may be `24:00`. |

No name can hold `#`. So that `junction Signal #12` doesn't lose its number, a plan is refused if the
first `#` on its `junction` line comes straight before a digit from 0 to 9.

A movement's line may end with `min-green S`, `max-wait S`, or both in either order. Each of its greens
then has to last at least `min-green` seconds, and each wait between them at most `max-wait`.

A period whose end is earlier than its start, such as `22:00-07:00`, is *overnight*. It starts on each
of its schedule's days and ends on the next day, so Sunday's runs into Monday. A period can't have
equal times, or start at `24:00`. Otherwise an end of `00:00` is read as `24:00`, so that period
isn't overnight.

A name is one word of up to 255 bytes, and is declared above the lines that use it. Times are whole
seconds up to 255, and a green, a cycle or a limit is at least 1. The binary file has room for 32
movements, 256 each of stages, plans and schedules, 255 steps in a plan and 65,535 periods.

## Binary files
Numbers are unsigned and big-endian. A name is a u8 size and that many bytes of UTF-8. A link is a
u8 that holds a row's position in another table, from 0. Messages count rows from 1.

A file starts with the bytes `89 53 49 47`, the revision (u8, now 5) and the junction's name. These
tables follow, each as a u16 count and then its rows. Last is a u32, the CRC-32 of all that's before it.

| Table | Row |
|-|-|
| movements | name, kind (u8: 0 traffic, 1 pedestrian), seconds of amber or flashing (u8), minimum green and longest wait (u8 each, 0 for none) |
| conflicts | links to two movements, clearance from the first to the second (u8), clearance back (u8) |
| stages | name, movements (u32, where the lowest bit is the first movement) |
| plans | name, cycle length (u8) |
| steps | link to a plan, link to a stage, clearance (u8), green (u8). A plan's steps run in table order. |
| schedules | name, days (u8, where the lowest bit is Monday) |
| periods | link to a schedule, start and end (u16 each, in minutes after midnight), link to a plan |

An overnight period is one row, whose end is less than its start. No row may end at minute 0, start at
1,440 or have equal times.

## Older revisions
Every command reads these. `sigplan build` writes revision 5 if any period is overnight, or else
revision 4 if any movement has a limit, and otherwise revision 3. The input's revision doesn't matter.

**Revision 4** has the same layout, but a period has to end after it starts.

**Revision 3** also has no limits, so a movement's row ends after its amber or flashing.

**Revision 2** has no checksum either, and a movement's row ends after its kind. Traffic has 3 seconds of
amber, and crossings don't flash.

**Revision 1** is like revision 2, with two differences. A conflict has one clearance, for both
directions. And in place of schedules and periods, there's a table of *switches*, whose rows are a
time (u16, in minutes after midnight) and a link to a plan, in rising order. They apply every day,
and the last one's plan runs past midnight until the first. They're read as a schedule called `daily`.
