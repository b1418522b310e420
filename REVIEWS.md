# Reviews

## 2027-01-07, of aa96c7a

I found no wrong answer and no panic, and one kind of input that's far too slow.

### What I tried

- About 18,800 generated districts of 2 to 260 villages, with ties, closed and uneven links, links that
  take no time and needs of up to 1,000,000,000 kg. Each ran with and without `--stock` and
  `--urgent-first`. An auditor of my own read the printed sheets, and checked their times, the reasons,
  and every rule of NOTES.md except rule 5. Nothing was broken.
- About 700 links.csv files of up to 68,000 rows, by the vector scan and by the general reader, with rows
  that end near the edges of its pieces. The two agreed.
- Byte-order marks, line endings, quotes, odd numbers and names, repeats, empty and cut files, symbolic
  links, a full disk, and the ends of each option's range. All 28 given cases print as they should.
- The time of about 5,700 districts of 100 to 900 villages, with and without a stock.

### Bug: a stock just under what the fleet can deliver takes minutes

This writes a town of 300 villages, with 200 carts of 100 kg and far more need than they can carry:

```python
import math, os, random
r = random.Random(18)
os.makedirs("town", exist_ok=True)
def write(name, head, rows): open(f"town/{name}.csv", "w").write("\n".join([head, *rows, ""]))
names = ["depot"] + [f"V{i}" for i in range(1, 301)]
at = [(.5, .5)] + [(r.random(), r.random()) for _ in names[1:]]
far = lambda i, j: math.dist(at[i], at[j])
write("villages", "village,need_kg,priority,unload_minutes",
      [f"{v},1000000,{r.randint(1, 3)},{r.randint(1, 10)}" for v in names[1:]])
write("trucks", "truck,driver,class,capacity_kg", [f"T{i},D{i},cart,100" for i in range(200)])
write("links", "from,to,cart",
      [f"{names[j]},{names[i]},{1 + int(10 * far(i, j))}"
       for i in range(1, 301) for j in sorted(range(i), key=lambda j: far(i, j))[:2]])
```

Run `tmp/main town --start 06:00 --deadline 20:00 --loading 10`, and then add a stock:

| Stock | Delivered kg | Rounds | Time on four cores |
|-|-|-|-|
| none | 949,900 | 9,499 | 0.2 s |
| `--stock 500000` | 500,000 | 5,035 | 0.1 s |
| `--stock 900000` | 900,000 | 9,001 | **101 s** |

**The right answer** is a plan within seconds. The same town takes a fraction of a second without a stock.
It's none of the inputs that README.md lists as slow, and the slowest that it gives for a stock is
0.8 seconds, also with huge needs and thousands of rounds.

It's no fluke of the seed. Of seeds 0 to 29, with a stock of about 95% of what's delivered without one,
six took over a minute, and none took under 2 seconds (three ran at a time). Another map, of 600 villages
that need 10,000 to 200,000 kg, with 200 bikes of 20 kg and `--loading 5`, took 68 seconds against 0.5.
It does take an unusual district. I only saw over 10 seconds with 100 or more small trucks on short links,
and villages that need thousands of loads each. Trucks of 1,000 kg or more took at most 6 seconds.

### For the owner to decide

README.md or NOTES.md allows each of these, but they could hurt. Unless it says otherwise, there's one
truck of 1,000 kg, the day starts at 06:00, loading takes 30 minutes and unloading 10.

1. **A longer day can deliver much less.** Asha needs 2,000 kg and is 10 minutes from the depot. Bori needs
   200 kg and is 70 from it. Both have priority 1. With a deadline of 09:00, 2,000 kg are delivered. With
   10:00, only 1,200 are, though the first plan still fits. In about 19,000 districts of 2 to 4 villages,
   an hour less brought the most urgent more in 56.
2. **A less urgent village can cost a priority 2 village everything, and get nothing itself.** Rule 7 only
   protects the most urgent. Asha needs 1,000 kg at priority 2 and unloads in 60 minutes. Bori needs 1,000
   and Dara 2,000, at priority 1. The links are depot–Asha 60, Asha–Bori 10, depot–Bori 90, depot–Dara 10,
   depot–Chisa 90 and Bori–Chisa 60. The truck carries 3,000 kg, and the deadline is 11:00. If Chisa needs
   nothing, all three get their whole need. If it needs 500 kg at priority 3 and unloads in 30, neither it
   nor Asha gets any. That was rare: 5 of those 19,000.
3. **A swap of two rounds isn't tried.** Asha needs 500 kg at priority 1, and Bori and Chisa 2,000 each at
   priority 2. They're 50, 10 and 70 minutes from the depot, for two trucks of 1,000 kg in two classes, and
   the deadline is 11:00. Chisa is left 1,000 kg short. If the trucks swapped Asha's round and Chisa's,
   the one that then goes to Asha could bring Chisa 500 kg more. That was 1 of 52,000 tiny districts.
4. **A round that stays unturned isn't marked.** This is the open question in NOTES.md. Add the links
   `Bori,depot,20` and `depot,Bori,30` to the ticket's case 1. With `--urgent-first` and a deadline of 08:10,
   urgent Bori is reached at 07:00. With 08:00 it's 07:30, and nothing on the sheet says why. Staying
   unturned is right here, since the truck would be late.
5. **A truck drives for hours with one kilogram.** Asha needs 600 kg at priority 1, and Bori 300 at
   priority 2. They're 20 and 200 minutes from the depot. `--stock 601` adds almost seven hours to bring
   Bori 1 kg. README.md warns of this, but the sheet doesn't.
6. **A slip in the files can give a plan with no warning.**
   - A truck's row that's repeated with an invisible mark in its name and its driver's is planned as a
     second truck, so one driver gets two sheets for the same hours. You've accepted this before.
   - A file that's cut at the end of a row, or within its last number, is read as whole. Cutting the last
     digit from `Asha,Bori,10` makes that link take 1 minute, and a truck could then be home late.
   - Ditto marks (`"`) in a column of notes, on two rows of trucks.csv, are read as one quoted cell, as CSV
     has it. The second truck is left out of the plan.
