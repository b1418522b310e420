# Relief Convoy Rounds

`convoy` plans a day's deliveries of relief supplies from one depot to as many as a few thousand villages.
You give it the villages, the trucks and the roads. It keeps each truck within its load, the roads that are
open to it and the hours of daylight. It prints a sheet for each driver, and a list of unmet needs with the
reason for each.

Read [Limits](#limits) before you hand out the sheets.

## Planning a day

Build the program, and give it a folder of files and the hours of the day:

    stet build -o tmp/convoy
    tmp/convoy example --start 06:00 --deadline 17:00

That prints [example/sheets.txt](example/sheets.txt), which begins:

    == Maya: truck H1, heavy, 6,000 kg ==

    Round 1: load 5,300 kg at 06:00
    Arrive  Leave    Unload  Place
            06:30            depot
    07:05   07:30  2,200 kg  Amlia
    08:00   08:20  1,500 kg  Bhatar
    08:45   09:00    900 kg  Chisa
    09:40   09:50    700 kg  Gaira
    10:20                      via Chisa
    11:05                    depot

Each round begins with 30 minutes of loading, which `--loading MINUTES` changes. The exit code is 0
for a plan, even with unmet needs, 2 for a mistake in the input, and 3 if a plan or the help couldn't be
written. A closed pipe gives 141, and a bug that stops the program gives 101.

### The three files

The folder holds three CSV files in UTF-8. Numbers are whole, and other columns are ignored.

[villages.csv](example/villages.csv) says what each village needs, and how long each stop there takes.
Priority 1 is the most urgent.

    village,need_kg,priority,unload_minutes
    Amlia,2200,2,25
    Bhatar,1500,1,20
    Chisa,900,2,15

[trucks.csv](example/trucks.csv) lists the fleet. Trucks of one class use the same roads at the same speed.

    truck,driver,class,capacity_kg
    H1,Maya,heavy,6000
    P1,Tenzin,pickup,1000

[links.csv](example/links.csv) lists the roads. It has a column for each class, with the minutes that the
link takes or the word `closed`. **Round the minutes up.**

    from,to,heavy,pickup,note
    depot,Amlia,35,25,
    Amlia,Dhunge,closed,30,weak bridge
    Chisa,Gaira,40,30,
    Gaira,Chisa,30,25,downhill

A link joins two villages, or a village and `depot`. It serves both directions, unless the way back has its
own row. You can list just the roads, or every pair of places, since trucks take the quickest open way,
through other villages if need be. To add a junction, list it as a village that needs 0 kg.

### Why a need is unmet

The list gives the first of these reasons that's true of the printed sheets.

| Reason | Meaning |
|-|-|
| no trucks | The fleet is empty. |
| no road | No truck has open links there and back. |
| too far | Even a trip of its own takes longer than the day. |
| stock | No stock is left, and the village gets at least its share, even a share of 0. |
| closed links | A truck has as much time left as the quickest class would need, but no open road. |
| load | A round stops there or has time to, but it's full, and no truck has time for another. |
| daylight | No truck that can get there has time for a detour or another round. |

### When the depot is short

`--stock KG` says what the depot holds for the day, from 0 to 1,000,000,000. Without it, the depot never
runs out.

    tmp/convoy example --start 06:00 --deadline 17:00 --stock 5000

The stock goes to the most urgent villages that are within reach, and to those of one priority in
proportion to their needs. What that gives a village is its *share*. Here Amlia and Chisa each get 55%:

    Village  Priority  Need kg  Unmet kg  Reason
    Himal           1      300       300  too far: even a trip of its own is longer than the day
    Amlia           2    2,200       994  stock: the depot has no more for it
    Chisa           2      900       406  stock: the depot has no more for it

What the trucks can't deliver of one share passes to other villages, so no stock stays at the depot while
a truck could bring it to a short village. A stock that's more than the trucks would deliver anyway changes
no round. Rules 11 to 13 of [NOTES.md](NOTES.md) have the details.

### Reaching the urgent sooner

`--urgent-first` drives a round the other way if that reaches its most urgent stops sooner on average. Every
village still gets the same kilograms, from the same rounds of the same trucks. In
[example/turned](example/turned), Bori is more urgent than Asha, and lies beyond it.

    tmp/convoy example/turned --start 06:00 --deadline 18:00

Without the option, the truck unloads at Asha as it passes, and reaches Bori at 07:30:

    06:50   07:20  600 kg  Asha
    07:30   07:40  300 kg  Bori
    07:50                    via Asha
    08:10                  depot

Now add the option:

    tmp/convoy example/turned --start 06:00 --deadline 18:00 --urgent-first

The round is *turned*, so the truck reaches Bori at 07:00, and unloads at Asha on the way back:

    06:50                    via Asha
    07:00   07:10  300 kg  Bori
    07:20   07:50  600 kg  Asha
    08:10                  depot

## Limits

### Mistakes in the files that it can't catch

- **Minutes that aren't rounded up can bring trucks home late.** Trucks take the quickest way by your
  numbers, so they string together the links that were rounded down. It's worst where every pair is listed.
  In one such district, rounding to the nearest minute made nine of ten trucks late, by up to 25 minutes,
  and dropping the fractions made all of them over two hours late. Rounded up, none was late.
- **A weak bridge has to be closed on every row that crosses it,** or trucks may be sent by another row.
- **A stray quote can hide rows.** In CSV a quote opens a cell, which swallows the rows up to the next
  quote, so don't use ditto marks (`"`). One that stands alone is refused, with its file and line, and so
  is a real note of several lines that begins with a comma or a line break. But a quote with text after it,
  such as `" as above`, hides rows with no warning if a later cell ends with a quote.
- **Names that print alike may be different.** They're compared exactly, apart from spaces around them. If
  a truck's row is repeated with an invisible mark in its name and its driver's, or an accent that was typed
  another way, it's planned as a second truck.
- **A file that's cut short may be read as whole,** if it ends at the end of a row or within its last
  number. `Asha,Bori,10` without its last digit is a link of 1 minute, and a truck could then be home late.

### The plan is good, but not always the best possible

- **Only the most urgent priority is protected from the less urgent.** It gets at least what it would if
  nobody else were waiting. But a need at priority 3 can change the plan so that a village at priority 2
  loses everything, and may get nothing itself.
- **A truck is only freed by having another take over one whole round.** A village may stay short where
  moving part of a round, swapping two rounds or a chain of takeovers would have helped.
- **Small drops can block a larger one.** A truck trades one drop for a larger one that's just as urgent,
  but never several at once, so a longer day or a larger truck may deliver less. Even that trade is only
  promised without `--stock` or `--urgent-first`. A more urgent drop never gives way, however small.

### With `--stock`

- **A share may be only a few kilograms,** and a truck is still sent with it. It may drive for hours with
  1 kg, and its sheet won't warn of that. So read the sheets if the stock only just reaches a priority.
- **One more kilogram of stock can cost a village its whole delivery,** since the shares stop counting once
  the stock is more than the fleet delivers. If a truck has time for one load of 500 kg, `--stock 500` may
  send it to one village, and `--stock 501` to another.
- **More goods alone may not help a village that's marked "stock".** That reason is given even where the
  trucks couldn't have brought it more.
- **If the shares can't all be delivered, the plan isn't always as near to them as is possible.** Nearness is
  the kilograms short of the shares, added up over all priorities. Once the stock is gone, trucks may have
  room and time to spare.

### With `--urgent-first`

- **One urgent stop may be reached later,** since it's the average that counts. A round stays as it is in a
  tie, or if its stops all have one priority.
- **A turn may change the times and the reasons.** Where a link is slower or closed one way, a turned round
  may take more or less time, which moves its truck's later rounds and the total of truck minutes.
- **On such links, a round may stay as it is though turning it would be sooner,** and nothing on the sheet
  marks it. It isn't turned if its truck would be home late, or if that would leave time to bring more to a
  short village that's owed it. When turns compete, the largest trucks go first, and not the most urgent stops.

### Districts that are slow to plan

Most districts take well under a second. These unusual ones take longer, with or without a stock.

| District | Time |
|-|-|
| A town of 900 priorities, with 60 bikes of 20 kg and 20 trucks of 9,000 kg | about 1 s |
| A truck's 1,440 rounds, which another takes over one by one | about 1 s more |
| 200 carts that make 9,000 rounds, with a stock just under what they can deliver | 1 to 2 s |
| One truck that makes about 1,000 drops, while villages are short | up to 0.5 s more among 900 villages, or 3 s among 3,000 |
| 3,000 priorities and 600 trucks, with a third of the links closed to most of them | 5 s |
| 57,600 rounds, made by 40 trucks in 24 hours with no time for loading or driving | 10 s, or a minute with 200 priorities and half of the trucks carrying 1 kg |
| 900 priorities a minute from the depot, served for 24 hours by 30 trucks of 1 kg and 30 of 1,000,000,000 kg | 15 s, or over 7 minutes with `--loading 0` |

`--urgent-first` can add up to half to such a run, if each truck makes hundreds of rounds on links that
differ by direction.

## What's proved, and what's only tested

**The sheets are checked on every run, and the check is proved** to pass just those that keep the rules
below. If they don't pass, the program stops and prints none. That's so with every option.

- No round carries more than its truck's capacity.
- Every leg is a link that's open to the truck's class, and is given that link's minutes.
- A truck's rounds don't overlap, run unbroken from the depot to the depot, leave time to load and
  unload, and end by the deadline. No leg arrives before it departs.
- For each village, the delivered and unmet kilograms add up to its need, and neither is negative.
- The trucks load no more than the stock in all, and what they load and what's left add up to it.

These rules don't say how much is delivered, or to whom. Even empty sheets keep them.

Three of the reasons rest on another proved check, which also runs every time. "No road" is given only if no
truck has any way there and back, "too far" only if every such way is too long for the day, and "closed
links" only if some truck has no way.

**Single steps of the planner are proved too,** such as that it doesn't stop while a truck could add a call
at a short village. Those proofs rely on figures that are only tested, and are [listed below](#the-proofs).

**Everything else is only tested,** mostly on thousands of generated districts:

- The files are read correctly, and the checked sheets are printed correctly. The checks go by what was read.
- The program finishes in good time, and its rounds pass the check. No proof shows that it finishes, or
  that it can't stop with an error of its own.
- The quickest ways are exact, and the rounds are those of a slow, plain version of the planner.
- The printed sheets put the urgent first, and leave out no call, takeover or trade that they should have.
- Each reason is the first that's true, including what it says of time, room and the stock.
- The stock is shared fairly, and none stays at the depot while a truck could deliver it.
- `--urgent-first` turns every round that it should.
- The order of trucks.csv changes nothing that a village gets.

## For programmers

[NOTES.md](NOTES.md) has the exact rules. After a change, run `stet prove --thorough`, and then
`stet test --thorough --scripts`.

### How it plans

src/input.stet reads the files. It tries a vector scan of links.csv (src/quick_links.stet), and leaves quotes,
blank lines and mistakes to the general reader (src/csv_rows.stet). src/travel.stet then finds each class's
quickest times, which are tables of 16-bit minutes and most of the memory.

A plan goes through these steps (src/search.stet):

1. Trips are joined where that saves the most time (src/joins.stet), and handed to trucks
   (src/handouts.stet). The room that's left is topped up (src/top_ups.stet).
2. Each truck's sheet, as it will be printed (src/sheets.stet), is given any call that still fits, even in
   place of less urgent drops (src/shortfalls.stet).
3. Trucks take over rounds to free others, for the most urgent villages first (src/takeovers.stet).
4. Small drops are traded for larger ones (src/trades.stet).

Whenever a step delivers more, stops are moved and swapped while that saves time (src/exchanges.stet). That
search is made at most 200 times for each priority, and ordinary districts seldom need more than 25. Joins
and calls are scored in SIMD tiles of 32. Exchanges are sifted in tiles of 64, on a coarse map that errs only
in their favor, and the few that are left are worked out exactly (src/hubs.stet, src/sieve.stet).

src/planner.stet plans the day in four ways, or five if two classes have trucks that carry the same. It keeps
the plan that leaves the fewest kilograms unmet, most urgent first, and then has the fewest truck minutes.
Trucks choose their trips by capacity, and then by how long their class takes to reach the villages.

With a stock, src/rationing.stet also plans for the shares. If those can't all be delivered, it evens out
both plans (src/evening_out.stet), and chooses between them. Last, src/turning.stet makes any turns that
src/turn_limits.stet allows, and src/schedule.stet and src/reach.stet make the proved checks.

### The proofs

The proofs of single steps rely on what the planner has worked out: the quickest times, who is still short
and how urgent they are, and each round's load and minutes. It's only tested that those are right, and that
the planner's rounds are the ones that are printed.

| Proved | Only tested |
|-|-|
| Each link has the minutes of its own row, or else of the row for its way back, and is otherwise closed (src/links.stet). | Turning the text into rows of numbers, refusing a repeat, and noticing that every link is two-way. |
| From either end of a trip, the planner finds the join that saves the most time, within the load and the day (src/join_tiles.stet). | That it's offered every other trip, and the order in which trips are joined. |
| The quick first look at exchanges rules out no move or swap with another truck that fits and saves time (src/hubs.stet, src/sieve.stet). | That it's shown every stop that it should be, and which exchange is then made. |
| The search for one more call on a round overlooks no short village that there's time for, and takes none that there isn't (src/calls.stet). | Where in the round the call goes, and how much it unloads. |
| The planner doesn't stop while a truck could bring a short village more, on one of its rounds or a new one, even by striking less urgent drops (src/shortfalls.stet). | That it has come to every priority by then. |
| Nor does it stop while a truck could do that if another took one whole round off it (src/takeovers.stet). | Which takeover is made, and that making it loses no drop. |
| Nor does it stop trading while a truck could give up one drop, and bring an equally urgent village more in its place (src/trades.stet). | That the plan that's kept is one that traded, and which trade is made. |
| The shares add up to no more than the stock (src/shares.stet). | That all of the stock that's needed is dealt out, and who gets which kilogram. |
| `--urgent-first` keeps each round's truck and drops. It reverses a round only if that reaches its most urgent stops sooner on average (src/turning.stet). | That a round is turned whenever it should be. |

The three proofs of when the planner stops have these limits:

- They're about adding one call, with the other stops kept in their order. A different plan may still
  deliver more, even to the most urgent.
- With `--stock`, they're about needs that are cut down to what each village has a claim to, and loads
  may be moved between villages afterward. So it's only tested that the stock is shared fairly, and that
  none stays at the depot while a truck could deliver it. Evening out a stock makes no trades.
- With `--urgent-first`, they're about the plan before it's turned.

**No time wraps around in a vector loop.** The compiler proves that each sum of minutes fits, or else
checks it as the program runs. Only the scan of digits in links.csv uses arithmetic that may wrap.

### The tests

| Where | What it does |
|-|-|
| src/main.tests, src/command/ | These run the whole command on small cases, and compare what it prints. |
| src/input.tests, src/quick_links.tests, src/report.tests | These write generated districts out and read them back, and compare the scan with the general reader and the report with a plain one. |
| test/plain.stet, test/plain_turns.stet | These are the plain version. It runs as it's written on up to 500 villages. For larger or extreme districts, test/brisk.stet replaces its slowest steps, and the two are compared on the smaller ones. |
| test/audit.stet, test/replans.stet | These check rules 6 to 15. The first reads one plan's sheets, and the second plans again and compares. The .stet scripts in test/ run them on districts of up to 3,000 villages, some drawn from the ends of every range. |
| test/full_size.py | This follows the printed sheets for 900 and 3,000 villages, line by line, against the input files. |
| test/keeps_pace.py | This times towns with a stock that's nearly enough, and camps of close drop points. |
| test/readme.py | This runs the examples on this page. |

Generated districts seldom have a turn that rule 8 forbids, or turns that depend on each other, so those
rest on the cases in src/turning.tests. This tries more and larger districts, and needs four to six minutes:

    stet build slow/many_districts.stet -o tmp/many && tmp/many

### Speed

These times are for a day from 06:00 to 18:00, on four cores with AVX-512. With only AVX2, it takes up to
twice as long. `--urgent-first` adds a few percent at most.

| District | Time | Memory |
|-|-|-|
| 8 villages | 1.3 ms | 3 MB |
| 600 to 900 villages on a road map | 11 ms | 13 MB |
| The same, with every pair listed | 20 ms, or 50 ms with quotes or blank lines | 22 MB |
| 900 villages, each with its own priority | 70 ms | 14 MB |
| 3,000 villages on a road map | 100 ms, or up to 350 ms with too few trucks | 70 MB |

With too few trucks and many weak bridges, 900 villages take 30 ms. With a stock, 900 typically take 20 ms,
and 3,000 take up to 700 ms. The slowest of 1,200 such districts of 900 took 0.8 seconds. A camp of 900 drop
points whose neighbors are 0 minutes apart takes half a second, with every pair listed.

The slow districts under Limits have three causes. Exchanges grow with the square of the number of rounds,
including those that are merged before they're printed. Takeovers grow with at least the square of one truck's
rounds, and trades with the square of its drops.

slow/time_load.py times the builds that it's given side by side, and checks that they print the same:

    slow/time_load.py tmp/convoy

Builds use the profile in src/main.counts. After you rewrite or move the busiest code, take it again, which
needs over ten minutes:

    stet build --profile -- slow/time_load.py tmp/main
