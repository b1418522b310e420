# Reviews

Each review is of the commit that it names. Both bugs have been mended since, as have the cases in items 1
and 8, and the ditto marks in item 6. The owner has accepted the other items, and README.md states them.

## 2027-01-07, of aa96c7a

I found no wrong answer and no panic, and one kind of input that's far too slow.

### What I tried

- About 18,800 generated districts of 2 to 260 villages, with ties, closed and uneven links, links that
  take no time and needs of up to 1,000,000,000 kg. Each ran with and without `--stock` and
  `--urgent-first`. An auditor of my own read the printed sheets, and checked their times, the reasons,
  and every rule of NOTES.md except rule 5. Nothing was broken.
- About 700 links.csv files of up to 68,000 rows, by the vector scan and by the general reader, with rows
  that end near the edges of its pieces. The two agreed.
- Byte-order marks, line endings, quotes, odd numbers and names, repeats, empty and cut files, symbolic
  links, a full disk, and the ends of each option's range. All 28 given cases print as they should.
- The time of about 5,700 districts of 100 to 900 villages, with and without a stock.

### Bug: a stock just under what the fleet can deliver takes minutes

This writes a town of 300 villages, with 200 carts of 100 kg and far more need than they can carry:

```python
import math, os, random
r = random.Random(18)
os.makedirs("town", exist_ok=True)
def write(name, head, rows): open(f"town/{name}.csv", "w").write("\n".join([head, *rows, ""]))
names = ["depot"] + [f"V{i}" for i in range(1, 301)]
at = [(.5, .5)] + [(r.random(), r.random()) for _ in names[1:]]
far = lambda i, j: math.dist(at[i], at[j])
write("villages", "village,need_kg,priority,unload_minutes",
      [f"{v},1000000,{r.randint(1, 3)},{r.randint(1, 10)}" for v in names[1:]])
write("trucks", "truck,driver,class,capacity_kg", [f"T{i},D{i},cart,100" for i in range(200)])
write("links", "from,to,cart",
      [f"{names[j]},{names[i]},{1 + int(10 * far(i, j))}"
       for i in range(1, 301) for j in sorted(range(i), key=lambda j: far(i, j))[:2]])
```

Run `tmp/main town --start 06:00 --deadline 20:00 --loading 10`, and then add a stock:

| Stock | Delivered kg | Rounds | Time on four cores |
|-|-|-|-|
| none | 949,900 | 9,499 | 0.2 s |
| `--stock 500000` | 500,000 | 5,035 | 0.1 s |
| `--stock 900000` | 900,000 | 9,001 | **101 s** |

**The right answer** is a plan within seconds. The same town takes a fraction of a second without a stock.
It's none of the inputs that README.md lists as slow, and the slowest that it gives for a stock is
0.8 seconds, also with huge needs and thousands of rounds.

It's no fluke of the seed. Of seeds 0 to 29, with a stock of about 95% of what's delivered without one,
six took over a minute, and none took under 2 seconds (three ran at a time). Another map, of 600 villages
that need 10,000 to 200,000 kg, with 200 bikes of 20 kg and `--loading 5`, took 68 seconds against 0.5.
It does take an unusual district. I only saw over 10 seconds with 100 or more small trucks on short links,
and villages that need thousands of loads each. Trucks of 1,000 kg or more took at most 6 seconds.

### For the owner to decide

README.md or NOTES.md allows each of these, but they could hurt. Unless it says otherwise, there's one
truck of 1,000 kg, the day starts at 06:00, loading takes 30 minutes and unloading 10.

1. **A longer day can deliver much less.** Asha needs 2,000 kg and is 10 minutes from the depot. Bori needs
   200 kg and is 70 from it. Both have priority 1. With a deadline of 09:00, 2,000 kg are delivered. With
   10:00, only 1,200 are, though the first plan still fits. In about 19,000 districts of 2 to 4 villages,
   an hour less brought the most urgent more in 56.
2. **A less urgent village can cost a priority 2 village everything, and get nothing itself.** Rule 7 only
   protects the most urgent. Asha needs 1,000 kg at priority 2 and unloads in 60 minutes. Bori needs 1,000
   and Dara 2,000, at priority 1. The links are depot–Asha 60, Asha–Bori 10, depot–Bori 90, depot–Dara 10,
   depot–Chisa 90 and Bori–Chisa 60. The truck carries 3,000 kg, and the deadline is 11:00. If Chisa needs
   nothing, all three get their whole need. If it needs 500 kg at priority 3 and unloads in 30, neither it
   nor Asha gets any. That was rare: 5 of those 19,000.
3. **A swap of two rounds isn't tried.** Asha needs 500 kg at priority 1, and Bori and Chisa 2,000 each at
   priority 2. They're 50, 10 and 70 minutes from the depot, for two trucks of 1,000 kg in two classes, and
   the deadline is 11:00. Chisa is left 1,000 kg short. If the trucks swapped Asha's round and Chisa's,
   the one that then goes to Asha could bring Chisa 500 kg more. That was 1 of 52,000 tiny districts.
4. **A round that stays unturned isn't marked.** This is the open question in NOTES.md. Add the links
   `Bori,depot,20` and `depot,Bori,30` to the ticket's case 1. With `--urgent-first` and a deadline of 08:10,
   urgent Bori is reached at 07:00. With 08:00 it's 07:30, and nothing on the sheet says why. Staying
   unturned is right here, since the truck would be late.
5. **A truck drives for hours with one kilogram.** Asha needs 600 kg at priority 1, and Bori 300 at
   priority 2. They're 20 and 200 minutes from the depot. `--stock 601` adds almost seven hours to bring
   Bori 1 kg. README.md warns of this, but the sheet doesn't.
6. **A slip in the files can give a plan with no warning.**
   - A truck's row that's repeated with an invisible mark in its name and its driver's is planned as a
     second truck, so one driver gets two sheets for the same hours. You've accepted this before.
   - A file that's cut at the end of a row, or within its last number, is read as whole. Cutting the last
     digit from `Asha,Bori,10` makes that link take 1 minute, and a truck could then be home late.
   - Ditto marks (`"`) in a column of notes, on two rows of trucks.csv, are read as one quoted cell, as CSV
     has it. The second truck is left out of the plan.

## 2027-01-08, of 3e49cc8

This one looked where the first didn't. I found no wrong answer and no panic, and one more kind of input
that's far too slow. The program hasn't changed, so the bug above is still open.

### What I tried

- About 7,700 generated districts, of which 2,600 had 260 to 900 villages. They had valleys, clusters,
  rings, junctions, one-way links, up to 12 classes and a capacity for each truck. Each ran with and without
  `--stock` and `--urgent-first`. A checker of my own followed the printed sheets against the files, for
  links, times, loads, totals, the order of rounds and unloading at the first pass.
- Rule 5, on 5,400 of those, 346 of them large. The rounds were the plain version's, turned or not, and
  passed test/audit.stet. Two in three had a stock.
- 2,700 districts on one core, and 650 of them without AVX-512, under valgrind. The sheets were the same.
- Those 2,700 written another way: columns and links shuffled, long names that are nearly alike, ways back
  spelled out, and closed links added. A thousand had a links.csv that's large enough to be read on all
  cores. Only the names on the sheets changed.
- Names that resemble the program's words (`via Asha`, `Depot`, `closed`, `== Totals ==`), other scripts,
  bare CRs, odd folder names, a named pipe, and a closed output.
- A links.csv that's replaced or rewritten during 2,000 runs. Each gave the old plan, the new one or an error.
- Road maps of 5,000 and 15,000 places, mostly junctions, which took under a second.
- 37,800 districts of 2 to 4 villages, each again with one more truck, a larger truck and more stock.
  Neither one more truck nor more stock ever brought the most urgent less.

### Bug: close drop points with every pair listed take nearly a minute

This writes 900 drop points along a strip that's 20 minutes long, such as a camp beside a road. Every pair
is listed, to the nearest minute, so 4% of the links take 0 minutes. There's one truck, and no stock.

```python
import math, os, random
X, Y, NEED, PRIORITIES, UNLOAD, TRUCKS, KG, whole = 10, 0.3, 20, 10, 1, 1, 20000, round
r = random.Random(0)
os.makedirs("strip", exist_ok=True)
def write(name, head, rows): open(f"strip/{name}.csv", "w").write("\n".join([head, *rows, ""]))
names = ["depot"] + [f"V{i}" for i in range(1, 901)]
at = [(0, 0)] + [(r.uniform(-X, X), r.uniform(-Y, Y)) for _ in names[1:]]
write("villages", "village,need_kg,priority,unload_minutes",
      [f"{v},{NEED},{r.randint(1, PRIORITIES)},{UNLOAD}" for v in names[1:]])
write("trucks", "truck,driver,class,capacity_kg", [f"T{i},D{i},lorry,{KG}" for i in range(TRUCKS)])
write("links", "from,to,lorry",
      [f"{names[i]},{names[j]},{whole(math.dist(at[i], at[j]))}" for i in range(901) for j in range(i)])
```

Run `tmp/main strip --start 06:00 --deadline 20:00`.

| The script's second line | Rounds | Time on four cores |
|-|-|-|
| as it is | 1 | **55 s** |
| with `math.ceil` for `round` | 1 | 0.04 s |
| a square camp: `2, 2, 20, 10, 1, 1, 20000, round` | 1 | **40 s** |
| three trucks: `10, 0.3, 100, 10, 3, 3, 8000, round` | 9 | **12 s** |

**The right answer** is a plan within a second or so. README.md allows every pair to be listed, and gives
20 ms for 900 villages. Its slow inputs have over a thousand rounds, or hundreds of priorities.

It's milder than the first review's bug, and I couldn't push it past about a minute. It needs hundreds of
places, with neighbors under half a minute apart. A few trucks and short stops make it worst.

### For the owner to decide

The documents allow each of these, but they could hurt. They're numbered on from the first review's.

7. **Rounded minutes can bring trucks home after dark.** Where every pair is listed, the quickest way
   strings together the links that happened to be rounded down, and the sheet counts on those savings.
   Nothing tells planners to round up. Run the script with `20, 20, 500, 3, 10, 10, 4000, round` and a
   deadline of 18:00, and drive the sheets by the unrounded minutes. Nine of the ten trucks are late, by up
   to 25 minutes. With `int`, which drops the fractions, all are late by 134 to 208 minutes, and the sheets
   have 1,756 "via" lines for about 440 drops. With `math.ceil`, none is late and there's no "via". The
   strip's sheet makes 810 drops with no driving time at all.
8. **A larger truck can deliver much less.** Asha needs 3,000 kg, Bori 2,000 and Chisa 500, all at
   priority 1. They're 70, 70 and 40 minutes from the depot, unloading takes 10, and the day is 06:00 to
   12:00. One truck of 3,000 kg delivers 5,000. One of 4,000 kg delivers 3,500, and Bori gets nothing, for
   "daylight", though the smaller truck's plan still fits. A larger truck brought the most urgent less in
   119 of the 37,800 tiny districts.
9. **One more kilogram of stock can cost a village its whole delivery.** Asha needs 2,000 kg and Bori 500,
   both at priority 1. They're 90 and 40 minutes from the depot, unloading takes 10, the truck carries
   500 kg, and the day is 06:00 to 11:00. With `--stock 500`, Asha gets it all. With `--stock 501`, Bori gets
   500 and Asha nothing. That's rule 12, which stops going by the shares once the stock is more than the
   fleet delivers. At that edge, a village went from 500 kg or more to nothing in 6% of the tiny districts.
