# Relief Convoy Rounds

`convoy` plans a day's delivery rounds from one depot, within each truck's load, the links that are
open to it and the hours of daylight. It prints a sheet for each driver, and a list of unmet needs
with the reason for each.

    stet build -o tmp/convoy
    tmp/convoy example --start 06:00 --deadline 17:00

That prints [example/sheets.txt](example/sheets.txt), which begins:

    == Maya: truck H1, heavy, 6,000 kg ==

    Round 1: load 5,300 kg at 06:00
    Arrive  Leave    Unload  Place
            06:30            depot
    07:05   07:30  2,200 kg  Amlia
    08:00   08:20  1,500 kg  Bhatar
    08:45   09:00    900 kg  Chisa
    09:40   09:50    700 kg  Gaira
    10:20                      via Chisa
    11:05                    depot

Each round begins with 30 minutes of loading, which `--loading MINUTES` changes. The exit code is 0
for a plan, even with unmet needs, 2 for a mistake in the input, and 3 if a plan or the help was lost.
A closed pipe gives 141, and a bug that stops the program gives 101.

## The input

The folder holds three CSV files in UTF-8. Numbers are whole, and other columns are ignored.

| File | Columns |
|-|-|
| villages.csv | `village`, `need_kg`, `priority` (1 is the most urgent), `unload_minutes` (for each stop) |
| trucks.csv | `truck`, `driver`, `class`, `capacity_kg` |
| links.csv | `from`, `to`, and one named for each class, with its minutes or `closed` |

A link joins two villages, or a village and `depot`. It serves both directions, unless the way back
has its own row. List just the roads, or every pair: trucks take the quickest open way, through other
villages if need be. So close a weak bridge on *every* row that crosses it. To add a junction, list it
as a village that needs 0 kg.

**Round minutes up,** and never to the nearest or down. Trucks take the quickest way by your numbers, so
they string together the links that were rounded down, and the sheets count on time that isn't there.
It's worst where every pair is listed. In one such district, rounding to the nearest minute made nine of
ten trucks late, by up to 25 minutes. Dropping the fractions made all of them over two hours late.
Rounded up, none was late. The files can't show how they were rounded, so the program can't warn you.

**Don't use ditto marks (`"`).** In CSV a quote opens a cell, which would swallow the rows up to the next
quote. So a quoted cell that runs past the end of its line is refused if its opening quote stands alone,
with only spaces, or nothing, before the next comma or the line's end. The error names the file and the
line where it opens. That also refuses a real note of several lines that begins with a comma or a line
break. Other quoted cells may run over several lines. So a stray quote with text after it, such as
`" as above`, can still hide rows with no warning, if a later cell ends with a quote.

Names are compared exactly, apart from spaces around them. Two that differ by an invisible mark, or in
how an accent was typed, are different names and aren't refused, though they print alike. So a truck's row
that's repeated with such a mark in its name and its driver's is planned as a second truck.

**A file that's cut short may be read as whole,** if it ends at the end of a row or within its last number.
`Asha,Bori,10` without its last digit is a link of 1 minute, and a truck could then be home late.

## When the depot is short

`--stock KG` says what the depot holds for the day, from 0 to 1,000,000,000. Without it, the depot
never runs out. With it, the totals have a line for "Stock left kg".

Picture dealing the stock out a kilogram at a time. Each goes to the short village with the *best
claim*: the most urgent, then the one with the smallest fraction of its need so far, then the one
listed first. Villages that are out of reach are dealt nothing. What a village is dealt is its *share*.

**A share may be only a few kilograms,** and a truck is still sent with it. It may drive for hours with
1 kg, and its sheet won't warn of that. So read the sheets before you hand them out, if the stock only
just reaches a priority.

The first of these applies:

1. If the stock is more than the plan without `--stock` delivers, the rounds are the same.
2. If a plan with each need cut to its share leaves nothing unmet, every village gets just its share.
3. Otherwise, what can't be delivered of one share passes to other villages. The kilograms at each
   priority are no worse, most urgent first, than those of the plan without `--stock`, cut down to the
   stock from the least urgent up. Subject to that, it keeps near to the shares, though not always as
   near as is possible. Nearness is the kilograms short of the shares, added up over all priorities.

**One more kilogram of stock can cost a village its whole delivery.** The shares stop counting once the
stock is more than the fleet delivers. If a truck has time for one load of 500 kg, `--stock 500` may send
it to one village, and `--stock 501` to another.

No stock stays at the depot while a truck could bring it to a short village. Once none is left, trucks
may have room and time to spare. But take a kilogram back from any village. If another then has a
better claim to it, no truck could bring that one more, and no round that unloads at the first has time
to call there, even if it's full.

## Reaching the urgent sooner

`--urgent-first` drives a round the other way if that reaches its *urgent stops* sooner, on average,
after leaving the depot. Those are the stops with the most urgent priority on that round, and one of
them may be reached later. A tie stays as it is, and so does a round whose stops all have one priority.

Every village gets the same kilograms, from the same rounds of the same trucks, with or without
`--stock`. A turned round makes its drops in reverse order, by the quickest open ways. So it may drive
through a village and unload there on the way back, as here, where Bori is more urgent than Asha:

    Round 1: load 900 kg at 06:00
    Arrive  Leave  Unload  Place
            06:30          depot
    06:50                    via Asha
    07:00   07:10  300 kg  Bori
    07:20   07:50  600 kg  Asha
    08:10                  depot

Each truck's rounds keep their order. Where a link is slower or closed one way, a turned round may take
more or less time, which moves the truck's later rounds and the total of truck minutes. The reasons for
unmet needs go by the turned sheets, so one may change.

**On such links, a round may stay as it is though turning it would be sooner.** It isn't turned if its
truck would be home late, or if a short village that's owed more could then be brought it, since the
option may change no drop. Nothing on the sheet marks such a round. When turns compete, the largest trucks
go first, and not the most urgent stops. NOTES.md has the whole order.

## Why a need is unmet

The first of these that applies is given.

| Reason | Meaning |
|-|-|
| no trucks | The fleet is empty. |
| no road | No truck has open links there and back. |
| too far | Even a trip of its own takes longer than the day. |
| stock | No stock is left, and the village gets at least its share, even a share of 0. |
| closed links | A truck has as much time left as the quickest class would need, but no open road. |
| load | A round stops there or has time to, but it's full, and no truck has time for another. |
| daylight | No truck that can get there has time for a detour or another round. |

**More goods alone may not help a village that's marked "stock".** That reason is given even where the
trucks couldn't have brought it more.

Time is judged by the sheets as they're printed. A round has time to call at a village if the call
fits the truck's time left between two of its stops in their printed order, counting the depot at
each end, by the quickest open ways.

## How it plans

It joins trips where that saves the most time (src/joins.stet), hands them to trucks
(src/planner.stet), moves and swaps stops while that saves time (src/exchanges.stet), and fills the
room that's left (src/top_ups.stet). Last, it goes over each truck's sheet as it will be printed, and
adds any call that still fits, striking less urgent drops to make way for a more urgent village
(src/shortfalls.stet).

If a village is still short, it looks for a round that another truck can take over, and so free the
first truck to bring that village more (src/takeovers.stet). The other truck has to carry the whole
load, and have time left for a further round with the same stops in their printed order. This is asked
of one whole round at a time. So a village may still be short where moving part of a round, swapping
two rounds or a chain of takeovers would have helped. Where takeovers compete for a truck's time, the
one for the more urgent village is made first.

Then it trades small drops for larger ones (src/trades.stet). A truck gives up one drop, and its less
urgent ones, if it can then bring a short village of the same priority more than that drop held, in one
call. That may be the drop's own village. A more urgent drop never gives way, however small. This goes on
until no truck can trade. It's promised only without `--stock` or `--urgent-first`, which start from that
plan and keep their own rules.

It searches for exchanges at most 200 times for each priority, and after that only fills the room
that's left. Districts of several hundred villages seldom need more than 25.

It plans the day in four ways and keeps the one that leaves the fewest kilograms unmet, most urgent
first, and then the one with the fewest truck minutes. That's a good plan, but not always the best
possible:

- **Only the most urgent priority is protected from the less urgent.** It gets at least what it would if
  nobody else were waiting. But a need at priority 3 can change the plan so that a village at priority 2
  loses everything, and may get nothing itself.
- **Two trucks never swap whole rounds,** even where that would let one bring a short village more.
- **A trade is one drop for one call.** Several small drops together can still block a larger one, so a
  longer day or a larger truck may still deliver less.

Trucks choose their trips by capacity, and then by how long their class takes to reach the villages
(src/fleet.stet). If classes have trucks that carry the same, they're tried in the reverse order too,
which adds a fifth way. The order of trucks.csv only decides the order of the sheets, and which of
several trucks of one class and capacity gets which rounds.

If the shares can't all be delivered, it starts both from the plan for the shares and from the one
without `--stock` (src/rationing.stet). It shares the stock out among their calls (src/loads.stet),
adds calls for better claims, and repeats that until none can be added. After eight passes, it also sends
whole drops to better claims. Of the plans that serve the more urgent well enough, it keeps the one
that falls short of the shares by the fewest kilograms.

With `--urgent-first`, it then turns the rounds of the finished plan (src/turning.stet), apart from any
whose turn would break another rule (src/turn_limits.stet).

## Speed

On four cores with AVX-512, a day from 06:00 to 18:00 takes about this much. With only AVX2, it takes
up to twice as long.

| District | Time | Memory |
|-|-|-|
| 8 villages | 1.3 ms | 3 MB |
| 600 to 900 villages on a road map | 11 ms | 13 MB |
| The same, with every pair listed | 20 ms | 22 MB |
| 900 villages, each with its own priority | 70 ms | 14 MB |
| 3,000 villages on a road map | 100 ms | 70 MB |

Too few trucks, in two classes that carry the same, need the fifth way and more takeovers. With a
quarter of the links closed to one class, 300 villages take 7 ms, 900 take 30 ms and 3,000 take 300 ms.

Trades only cost time when villages are left short. They add up to a quarter for 900 villages, and
3,000 with too few trucks take 120 to 350 ms in all.

With `--stock`, the day is planned up to twice and then evened out. 900 villages on a road map
typically take 20 ms, and 3,000 up to 700 ms. The slowest of 1,200 districts of 900 took 0.8 seconds:
every village needed about 1,000,000,000 kg, and 400 trucks made thousands of full rounds. A town whose
200 carts make 9,000 rounds takes 1 to 2 seconds, with a stock just under what they can deliver. The
inputs that are listed as slow below are slow with a stock too.

900 drop points whose neighbors are 0 minutes apart take about half a second, with every pair listed.

`--urgent-first` adds a few percent at most to those times. It can add up to half to a run that's slow
already, where each truck makes hundreds of rounds on links that differ by direction.

- Each class's quickest times are one table of 16-bit minutes, which is most of the memory. It's
  filled by taking places out and putting them back (src/sparse_times.stet, src/dense_times.stet).
- Joins and top-ups are scored in SIMD tiles of 32. Exchanges are sifted in tiles of 64, on a coarse
  map that errs only in their favor, and the few that are left are worked out exactly
  (src/hubs.stet, src/sieve.stet).
- links.csv is scanned with vectors (src/link_scan.stet). One with quotes or blank lines among its
  rows goes to the general reader, and then a list of every pair takes about 50 ms.

**Inputs that are slow.** A search for exchanges grows with the square of the number of rounds, so a
day of tens of thousands of rounds is slow. To make one, link 200 villages to the depot in 0 minutes,
have each need 1,000,000,000 kg and unload in a minute, and plan for 40 trucks of 1,000,000 kg with
`--start 00:00 --deadline 24:00 --loading 0`. That's 57,600 rounds, and takes about 10 seconds. If
each village has its own priority and half of the trucks carry 1 kg, it takes a minute.

The rounds needn't be on the sheets. Tiny trucks beside huge ones can be given that many for each
priority, which exchanges then merge. Link 900 villages to the depot in 1 minute, each with its own
priority, needing 5,000,000 kg and unloading in a minute. With 30 trucks of 1 kg, 30 of 1,000,000,000
kg and the same options, that takes over 7 minutes, or 15 seconds with the usual loading. A town of
900 priorities with 60 bikes of 20 kg and 20 trucks of 9,000 kg takes about a second.

Takeovers grow with at least the square of one truck's rounds, so 1,440 rounds that another truck takes
over one by one add about a second. And 3,000 villages, each with its own priority, take 5 seconds if
there are 600 trucks and a third of the links are closed to most of them.

Trades grow with the square of one truck's drops. A truck that makes about 1,000 of them, while other
villages are short, adds up to half a second among 900 villages, or 3 seconds among 3,000.

`slow/time_load.py tmp/old tmp/main` times builds side by side, and checks that they print the same.
Builds use the profile in src/main.counts. After rewriting the busiest code, take it again with
`stet build --profile -- slow/time_load.py tmp/main`, which needs over ten minutes.

## What's proved, checked and tested

No proof shows that the program finishes, or that it can't stop with an error of its own.

**Checked on every run, by checks that are proved.** If a check fails, the program stops with no
sheets. The checks go by the hours, stock, needs, trucks and links as they were read. Reading those,
and printing the checked sheets, are only tested.

The sheets pass src/schedule.stet if they keep these rules, and only then. That's so with `--stock` and
`--urgent-first` too.

- No round carries more than its truck's capacity.
- Every leg is a link that's open to the truck's class, and is given that link's minutes. The check
  goes by the links, and not by the planner's quickest times.
- A truck's rounds don't overlap, run unbroken from the depot to the depot, leave time to load and
  unload, and end by the deadline. No leg arrives before it departs.
- For each village, delivered and unmet kilograms add up to its need, and neither is negative.
- The trucks load no more than the stock in all, and what they load and what's left add up to it.

These rules don't say how much is delivered, or to whom. Even empty sheets keep them.

The times from and to the depot are checked against the links too (src/reach.stet). So "no road" is
given only if no truck has any way there and back, and "too far" only if every such way is too long
for the day. "Closed links" is given only if some truck has no way. What a reason says of the time
and room on the sheets, or of the stock, is only tested.

**Proved of single steps.** These proofs rely on what the planner has worked out: the quickest times,
who is still short and how urgent they are, and each round's load and minutes. It's only tested that
those are right, and that the planner's rounds are the ones that are printed.

| Proved | Only tested |
|-|-|
| Each link has the minutes of its own row, or else of the row for its way back, and is otherwise closed (src/links.stet). | Turning the text into rows of numbers, refusing a repeat, and noticing that every link is two-way. |
| From either end of a trip, the planner finds the join that saves the most time, within the load and the day (src/join_tiles.stet). | That it's offered every other trip, and the order in which trips are joined. |
| The quick first look at exchanges rules out no move or swap with another truck that fits and saves time (src/hubs.stet, src/sieve.stet). | That it's shown every stop that it should be, and which exchange is then made. |
| The search for one more call on a round overlooks no short village that there's time for, and takes none that there isn't (src/calls.stet). | Where in the round the call goes, and how much it unloads. |
| The planner doesn't stop while a truck could bring a short village more, on one of its rounds or a new one, even by striking less urgent drops (src/shortfalls.stet). | That it has come to every priority by then. |
| Nor does it stop while a truck could do that if another took one whole round off it (src/takeovers.stet). | Which takeover is made, and that making it loses no drop. |
| Nor does it stop trading while a truck could give up one drop, and bring an equally urgent village more in its place (src/trades.stet). | That the plan that's kept is one that traded, and which trade is made. |
| The shares add up to no more than the stock (src/shares.stet). | That all of the stock that's needed is dealt out, and who gets which kilogram. |
| `--urgent-first` keeps each round's truck and drops. It reverses a round only if that reaches its most urgent stops sooner on average (src/turning.stet). | That a round is turned whenever it should be. |

The three proofs of when the planner stops have these limits:

- They're about adding one call, with the other stops kept in their order. A different plan may still
  deliver more, even to the most urgent.
- With `--stock`, they're about needs that are cut down to what each village has a claim to, and loads
  may be moved between villages afterward. So it's only tested that the stock is shared fairly, and that
  none stays at the depot while a truck could deliver it. Evening out a stock makes no trades.
- With `--urgent-first`, they're about the plan before it's turned.

**No time wraps around in a vector loop.** The compiler proves that each sum of minutes fits, or else
checks it as the program runs. Only the scan of digits in links.csv uses arithmetic that may wrap.

**Only tested:**

- That the planner's rounds pass the check.
- That the quickest times are exact. They're compared with the plain version's, for every pair.
- That the rounds are exactly those of the plain version in test/plain.stet. It runs as it's written
  on up to 500 villages. For extreme districts and those of 600 to 3,000 villages, its slowest steps
  are replaced by those in test/brisk.stet, and the two are compared on the smaller ones.
- That rules 6, 8 and 9 of NOTES.md hold of the sheets as they're printed, that each reason is the
  first that's true, and that the most urgent villages get as much in all as they would alone.
  test/audit.stet checks those on about 8,700 generated districts of up to 3,000 villages.
- That the search ends in reasonable time on all of those. 700 of them come from test/extremes.stet,
  which draws each part from the ends of its range: no trucks, 1 kg beside 1,000,000,000, a day of a
  minute, links that take no time. test/keeps_pace.py times towns with a stock that's nearly enough, and
  camps of close drop points.
- That the order of trucks.csv changes nothing that a village gets. test/any_order.stet shuffles the
  trucks of about 3,300 districts. On 40 maps with weak bridges, it also checks that no more goes unmet,
  most urgent first, than if the trucks chose by their rows in the better order.
- That a stock is shared as rules 12 to 14 of NOTES.md say. test/shares_fairly.stet audits the sheets of
  3,200 districts with a stock for those and the rules above, shuffles their trucks, and compares their
  rounds with the plain version's. On small cases, the shares and the loads are also compared with
  dealing a kilogram at a time.
- That `--urgent-first` turns just the rounds that rule 15 of NOTES.md says, and that rules 6, 8, 10
  and 13 and the reasons hold of the turned sheets. test/turns_safely.stet audits those on 5,200
  districts, each with and without a stock, and compares their rounds with test/plain_turns.stet.
  Generated districts seldom have a turn that rule 8 forbids, or turns that depend on each other, so
  those rest on the cases in src/turning.tests.
- Reading the files and printing the sheets. Generated districts are written out and read back, or
  refused once ditto marks are put in. The vector scan is compared with the general reader, and the
  report with test/plain_report.stet.
  test/full_size.py follows the printed sheets for 900 and 3,000 villages, line by line, against the
  input files, with and without a stock or `--urgent-first`.

`stet build slow/many_districts.stet -o tmp/many && tmp/many` tries more and larger districts, and
needs about four minutes.
