# File formats

## Text plans
A plan is UTF-8, with one table entry on each line. `#` starts a comment, and indentation means
nothing. examples/mill-road.txt is a whole plan.

| Line | Meaning |
|-|-|
| `junction NAME` | Comes first. This name may have several words. |
| `movement NAME traffic amber S` | A stream of traffic, which shows S seconds of amber after green. |
| `movement NAME pedestrian flashing S` | A crossing, which flashes for S seconds after green. |
| `conflict A B clearance S back T` | B's green starts at least S seconds after A's has ended, and A's at least T after B's. Without `back T`, it's S both ways. |
| `stage NAME MOVEMENT...` | Movements that get green together. With none, it's an all-red stage. |
| `plan NAME cycle S` | A plan, whose steps follow. It needs at least one. |
| `step STAGE clearance S green T` | S seconds of clearance that lead into the stage, and then T seconds of its green. |
| `schedule NAME DAYS` | A daily schedule, whose periods follow. DAYS looks like `mon-fri`, `tue,sat` or `sun-thu`. |
| `period HH:MM-HH:MM PLAN` | Runs the plan from the first time until just before the second, which may be `24:00`. |

A name is one word of up to 255 bytes, and is declared above the lines that use it. Times are whole
seconds up to 255, and a green or a cycle is at least 1. The binary file has room for 32 movements,
256 each of stages, plans and schedules, 255 steps in a plan and 65,535 periods.
