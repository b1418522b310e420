# Notes

## Open questions

- Does rule 7 only compare a plan with the one for the most urgent villages alone? That's what the
  planner ensures. They may get more than that by luck when others are waiting, and adding still less
  urgent villages can take the luck away. That happens in about 1 of 20,000 awkward districts.

## Rules that must always hold

1. No truck is loaded with more than it can carry.
2. No truck is sent over a link that's closed to its class, or that nobody listed.
3. Every truck is back at the depot by the deadline, counting loading and unloading.
4. For each village, delivered and unmet kilograms add up exactly to its need.
5. The rounds are exactly those that the plain version chooses.
6. No village is left short while a truck, going by its printed sheet, could bring it more, on one of
   its rounds or a new one. The reason that's given is true of the printed sheets. A round has time
   to call at a village if it unloads there already, or if the call fits the truck's time left
   between two of its stops in their printed order, counting the depot at each end, by the quickest
   open ways.
7. The most urgent villages never get less in all because less urgent ones are waiting too.
8. Priority is strict at every level. Take any village that's left short, and any one truck. Strike
   from its sheet every drop at a less urgent village, and any round that this empties, and keep the
   other stops in their printed order, by the quickest open ways. The truck is still unable to bring
   that village more. Room and time that the more urgent can't use go to the less urgent.
9. The order of trucks.csv never changes what a village gets, the reasons or the totals. It only
   decides the order of the sheets, and which of several trucks of one class and capacity gets which
   rounds.
10. No village is left short while another truck could take over one round, and so free a truck to
    bring it more. A truck can take a round over if it can carry the whole load, and has time left for
    it as a further round: loading, and the same stops in their printed order, by its own quickest open
    ways. Strike such a round from its own truck's sheet. That truck is still unable to bring any short
    village more, as rule 6 judges it. This is asked of one whole round at a time, and not of part of a
    round, a swap or a chain of them.
11. With `--stock`, the trucks never load more than the stock in all, and the kilograms delivered and
    left add up exactly to it.
12. A village's *share* is what it gets if the stock is dealt out a kilogram at a time, each to the
    short village with the *best claim*: the most urgent, then the one with the smallest fraction of
    its need so far, compared exactly, then the one listed first. Villages that are out of reach are
    dealt nothing. The first of these applies:
    - If the stock is more than the plan without `--stock` delivers, the rounds are that plan's.
    - If a plan without `--stock`, with each need cut to its share, leaves nothing unmet, every
      village gets exactly its share.
    - Otherwise the kilograms at each priority are no worse, most urgent first, than those of the plan
      without `--stock`, cut down to the stock from the least urgent up.
13. While any stock is left, rules 6, 8 and 10 hold of every short village. Once none is left, take a
    kilogram back from any village. They hold of each village that then has a better claim to it, and
    no round that unloads at the first has time to call at such a village, even if it's full.
14. The reason "stock" is given just when no stock is left and a short village that's within reach
    gets at least its share, even a share of 0, and even if the trucks couldn't have brought it more.
15. With `--urgent-first`, every village gets the same kilograms, from the same rounds of the same
    trucks, as without it. Each truck's rounds keep their order.
16. A round's *urgent stops* are those with the most urgent priority on it. `--urgent-first` turns a
    round, to make the same drops in reverse order, if it would then arrive at those stops sooner on
    average after leaving the depot. A tie stays, and so does a round whose stops all have one
    priority. So no round takes longer on average to reach them. The one exception is a turn that would
    break rule 3, 6, 8, 10 or 13 on the printed sheets, which isn't made or marked.
17. A ditto mark never hides a row, or joins two. In all three files, a quoted cell that runs past the
    end of its line is refused if its opening quote stands alone: only spaces of any kind, or nothing,
    come before the next comma or the line's end. The error names the line where it opens.
18. No truck could give up one drop and bring an equally urgent village more in its place. Take any
    short village, and any one drop at a village of the same priority, itself included. Strike that drop
    from its truck's sheet, along with every less urgent drop and any round that this empties, as rule 8
    does. The truck is then unable to bring the short village more kilograms than that drop held, in one
    call, as rule 6 judges it. A village whose own drop is struck needs those kilograms again. This is
    asked of the plan without `--stock` or `--urgent-first`, which is the one that rules 12 and 15 go by.

## Other rules that a user would notice

- Priority is strict: a kilogram at priority 1 counts for more than any amount at 2. So a truck may
  spend its day on one small, urgent and remote village.
- A truck may reload and go out again, as often as daylight allows. Drivers' breaks and fuel aren't
  planned, and any number of trucks can load at once. Without `--stock`, the depot never runs out.
- A need may be split at any whole kilogram, and between any trucks. Part of a need is taken to be
  better than none, however small.
- A weak bridge is a link that's `closed` to a class. A truck's class doesn't change as it empties.
- Unless the stock is short, kilograms count within a priority and villages don't, so one village may
  get everything while its neighbor gets nothing.
- Priority decides who is served, and the order of one truck's rounds. It doesn't promise that an
  urgent village is reached before every less urgent one.
- A truck unloads at a stop the first time that it passes it, except on a round that's turned. There it
  arrives at a stop when it comes to unload. Driving through a place takes no time.
- If the turns can't all be made, the trucks are taken by capacity, largest first, and then by the name
  of their class. Each makes all of its turns if it can. Otherwise it tries them one at a time: first
  those that add no time, and then the others, each in the order of its sheet. That's repeated until no
  more can be made.
- The reasons go by the sheets as they're printed, so a turn may change one.
- The first loading begins at `--start`. The day can't run past 24:00, and a truck that's back exactly
  at the deadline is on time.
- The same files always give the same sheets. Ties are settled by the order of villages.csv, and
  between classes by their names.
- Names are compared exactly, apart from spaces of any kind around them. A repeated village, truck,
  driver or link is refused, and so is a blank cell or a link to an unknown place. A link from a
  place to itself is ignored.
- Names that differ by an invisible mark, or in how an accent was typed, are different names, and
  aren't refused.
- The planner and the plain version both search for exchanges at most 200 times for each priority.
  Evening out a stock starts that count afresh on each of its passes.
- Nearness to the shares is the kilograms by which villages fall short of them, added up over all
  priorities. So of two plans that both keep rule 12, the one that's printed may give a more urgent
  priority less than the other would.
- Of two plans that are equally near to the shares, the one that leaves less unmet is kept, most urgent
  first. Then it's the one whose weakest claim has the smaller fraction, and then the quicker.
- There's no limit on the day's exchanges. Odd inputs may be slow, and README.md says which.
- The three files have to be in the folder itself. A symbolic link that leads out of it is refused.
- A village can't be named `depot`, nor a class `from` or `to`.
- A need or a capacity is at most 1,000,000,000 kg, and a link at most 65,535 minutes. Unloading takes
  at least a minute.
- Unmet needs are listed by priority, and then in the order of villages.csv.
