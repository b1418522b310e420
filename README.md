# Relief Convoy Rounds

`convoy` plans a day's delivery rounds from one depot, within each truck's load, the links that are
open to it and the hours of daylight. It prints a sheet for each driver, and a list of unmet needs
with the reason for each.

    stet build -o tmp/convoy
    tmp/convoy example --start 06:00 --deadline 17:00

That prints [example/sheets.txt](example/sheets.txt), which begins:

    == Maya: truck H1, heavy, 6,000 kg ==

    Round 1: load 5,300 kg at 06:00
    Arrive  Leave    Unload  Place
            06:30            depot
    07:05   07:30  2,200 kg  Amlia
    08:00   08:20  1,500 kg  Bhatar
    08:45   09:00    900 kg  Chisa
    09:40   09:50    700 kg  Gaira
    10:20                      via Chisa
    11:05                    depot

Each round begins with 30 minutes of loading, which `--loading MINUTES` changes. The exit code is 0
for a plan, even with unmet needs, 2 for a mistake in the input, and 3 if the output was lost.

## The input

The folder holds three CSV files in UTF-8. Numbers are whole, and other columns are ignored.

| File | Columns |
|-|-|
| villages.csv | `village`, `need_kg`, `priority` (1 is the most urgent), `unload_minutes` (for each stop) |
| trucks.csv | `truck`, `driver`, `class`, `capacity_kg` |
| links.csv | `from`, `to`, and one named for each class, with its minutes or `closed` |

A link joins two villages, or a village and `depot`. It serves both directions, unless the way back
has its own row. List just the roads, or every pair: trucks take the quickest open way, through other
villages if need be. So close a weak bridge on *every* row that crosses it. To add a junction, list it
as a village that needs 0 kg.

## Why a need is unmet

The first of these that applies is given.

| Reason | Meaning |
|-|-|
| no trucks | The fleet is empty. |
| no road | No truck has open links there and back. |
| too far | Even a trip of its own takes longer than the day. |
| closed links | A truck has as much time left as the quickest class would need, but no open road. |
| load | A round stops there or has time to, but it's full, and no truck has time for another. |
| daylight | No truck that can get there has time for a detour or another round. |

Time is judged by the sheets as they're printed. A round has time to call at a village if the call
fits the truck's time left between two of its stops in their printed order, counting the depot at
each end, by the quickest open ways.

## How it plans

It joins trips where that saves the most time (src/joins.stet), hands them to trucks
(src/planner.stet), moves and swaps stops while that saves time (src/exchanges.stet), and fills the
room that's left (src/top_ups.stet). Last, it goes over each truck's sheet as it will be printed, and
adds any call that still fits, striking less urgent drops to make way for a more urgent village
(src/shortfalls.stet).

It plans the day in four ways and keeps the one that leaves the fewest kilograms unmet, most urgent
first, and then the one with the fewest truck minutes. That's a good plan, but not always the best
possible.

## Speed

On four cores with AVX-512, a day from 06:00 to 18:00 takes about this much. With only AVX2, it takes
up to twice as long.

| District | Time | Memory |
|-|-|-|
| 8 villages | 1.3 ms | 3 MB |
| 600 to 900 villages on a road map | 11 ms | 13 MB |
| The same, with every pair listed | 20 ms | 22 MB |
| 900 villages, each with its own priority | 70 ms | 14 MB |
| 3,000 villages on a road map | 100 ms | 70 MB |

- Each class's quickest times are one table of 16-bit minutes, which is most of the memory. It's
  filled by taking places out and putting them back (src/sparse_times.stet, src/dense_times.stet).
- Joins and top-ups are scored in SIMD tiles of 32. Exchanges are sifted in tiles of 64, on a coarse
  map that errs only in their favor, and the few that are left are worked out exactly
  (src/hubs.stet, src/sieve.stet).
- links.csv is scanned with vectors (src/link_scan.stet). One with quotes or blank lines among its
  rows goes to the general reader, and then a list of every pair takes about 50 ms.

`slow/time_load.py tmp/old tmp/main` times builds side by side, and checks that they print the same.
Builds use the profile in src/main.counts. After rewriting the busiest code, take it again with
`stet build --profile -- slow/time_load.py tmp/main`, which needs several minutes.

## What's proved, checked and tested

**Checked on every run, by a check that's proved** (src/schedule.stet). Nothing is printed unless the
schedule passes, and any schedule that passes keeps these rules:

- No round carries more than its truck's capacity.
- Every leg is a link that's open to the truck's class, and is given that link's minutes. The check
  goes by the links as they were read, and not by the planner's quickest times.
- A truck's rounds don't overlap, run unbroken from the depot to the depot, leave time to load and
  unload, and end by the deadline.
- For each village, delivered and unmet kilograms add up to its need, and neither is negative.

**Only tested:**

- That the planner's rounds pass that check. If they didn't, the program would stop with no sheets.
- That they're exactly the rounds of the plain version in test/plain.stet, on generated districts of
  up to 500 villages. The quickest times are compared with its own too.
- That no truck, going by its sheet, could bring more to a village that's left short, even by
  striking its less urgent drops, and that each reason is true of the sheets. test/audit.stet reads
  the sheets of about 7,000 generated districts of up to 400 villages.
- That less urgent needs don't reduce the most urgent villages' total.
- Reading the files and printing the sheets. The vector scan is compared with the general reader, and
  the report with test/plain_report.stet. test/full_size.py follows the printed sheets for 900 and
  3,000 villages, line by line, against the input files.
