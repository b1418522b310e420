# Notes

## Rules that must always hold

1. **Loads.** No truck is loaded with more than it can carry.
2. **Links.** No truck is sent over a link that's closed to its class, or that nobody listed.
3. **The deadline.** Every truck is back at the depot by the deadline, counting loading and unloading.
4. **Totals.** For each village, delivered and unmet kilograms add up exactly to its need.
5. **The plain version.** The rounds are exactly those that the plain version chooses.
6. **Calls and priority.** No village is left short while a truck, going by its printed sheet, could
   bring it more, on one of its rounds or a new one. That's so even if the truck strikes every drop at a
   less urgent village, and any round that this empties. So priority is strict at every level, and room
   and time that the more urgent can't use go to the less urgent. A round has *time to call* at a village
   if it unloads there already, or if the call fits the truck's time left between two of its stops in
   their printed order, counting the depot at each end, by the quickest open ways.
7. **The most urgent.** The most urgent villages get at least as much in all as they would in the plan
   for them alone. A plan is compared only with that one, and not with one for some of the others too.
8. **Takeovers.** No village is left short while another truck could take over one round, and so free a
   truck to bring it more. A truck can take a round over if it can carry the whole load, and has time left
   for it as a further round: loading, and the same stops in their printed order, by its own quickest open
   ways. Strike such a round, and nothing else, from its own truck's sheet. That truck still has no room
   and time to call at any short village. This is asked of one whole round at a time, and not of part of a
   round, a swap or a chain of them.
9. **Trades.** No truck could give up one drop and bring an equally urgent village more in its place.
   Take any short village, and any one drop at a village of the same priority, itself included. Strike
   that drop from its truck's sheet, along with all that rule 6 strikes. The truck then has no room and
   time to bring the short village more kilograms than that drop held, in one call. A village whose own
   drop is struck needs those kilograms again. This is asked of the plan without `--stock` or
   `--urgent-first`, which is the one that rules 12 and 15 go by.
10. **The order of the trucks.** The order of trucks.csv never changes what a village gets, the reasons
    or the totals. It only decides the order of the sheets, and which of several trucks of one class and
    capacity gets which rounds.
11. **The stock.** With `--stock`, the trucks never load more than the stock in all, and the kilograms
    delivered and left add up exactly to it.
12. **Shares.** A village's *share* is what it gets if the stock is dealt out a kilogram at a time, each
    to the short village with the *best claim*: the most urgent, then the one with the smallest fraction
    of its need so far, compared exactly, then the one listed first. Villages that are out of reach are
    dealt nothing. The first of these applies:
    - If the stock is more than the plan without `--stock` delivers, the rounds are that plan's.
    - If a plan without `--stock`, with each need cut to its share, leaves nothing unmet, every
      village gets exactly its share.
    - Otherwise the kilograms at each priority are no worse, most urgent first, than those of the plan
      without `--stock`, cut down to the stock from the least urgent up.
13. **Claims.** While any stock is left, rules 6 and 8 hold of every short village. Once none is left,
    take a kilogram back from any village. They hold of each village that then has a better claim to it,
    and no round that unloads at the first has time to call at such a village, even if it's full.
14. **Reasons.** The reason that's given for an unmet need is true of the printed sheets. It's "stock"
    just when no stock is left and a short village that's within reach gets at least its share, even a
    share of 0, and even if the trucks couldn't have brought it more.
15. **Turns.** `--urgent-first` only turns rounds, to make the same drops in reverse order. So every
    village gets the same kilograms from the same rounds of the same trucks, and each truck's rounds keep
    their order. A round's *urgent stops* are those with the most urgent priority on it. It's turned if
    it would then arrive at those stops sooner on average after leaving the depot. A tie stays, and so
    does a round whose stops all have one priority. The one exception is a turn that would break rule 3,
    6, 8 or 13 on the printed sheets, which isn't made or marked.
16. **Ditto marks.** A ditto mark never hides a row, or joins two. In all three files, a quoted cell that
    runs past the end of its line is refused if its opening quote stands alone: only spaces of any kind,
    or nothing, come before the next comma or the line's end. The error names the line where it opens.

## Other rules that a user would notice

- A kilogram at priority 1 counts for more than any amount at 2, so a truck may spend its day on one
  small, urgent and remote village. Unless the stock is short, kilograms count within a priority and
  villages don't, so one village may get everything while its neighbor gets nothing.
- Priority decides who is served, and the order of one truck's rounds. It doesn't promise that an
  urgent village is reached before every less urgent one.
- A truck may reload and go out again, as often as daylight allows. Its class doesn't change as it
  empties. Drivers' breaks and fuel aren't planned, and any number of trucks can load at once.
- A need may be split at any whole kilogram, and between any trucks. Part of a need is taken to be
  better than none, however small.
- A truck unloads at a stop the first time that it passes it, except on a round that's turned. There it
  arrives at a stop when it comes to unload. Driving through a place takes no time.
- If the turns can't all be made, the trucks are taken by capacity, largest first, and then by the name
  of their class. Each makes all of its turns if it can. Otherwise it tries them one at a time: first
  those that add no time, and then the others, each in the order of its sheet. That's repeated until no
  more can be made.
- The first loading begins at `--start`. The day can't run past 24:00, and a truck that's back exactly
  at the deadline is on time.
- The same files always give the same sheets. Ties are settled by the order of villages.csv, and
  between classes by their names. Unmet needs are listed by priority, and then in that same order.
- Evening out a stock starts the count of 200 searches for exchanges afresh on each of its passes.
- Of two plans that both keep rule 12, the one that's nearer to the shares is printed, though it may give
  a more urgent priority less. If they're equally near, it's the one that leaves less unmet, most urgent
  first, then the one whose weakest claim has the smaller fraction, and then the quicker.
- A repeated village, truck, driver or link is refused, and so is a blank cell or a link to an unknown
  place. A village can't be named `depot`, nor a class `from` or `to`. A link from a place to itself is
  ignored.
- A need or a capacity is at most 1,000,000,000 kg, and a link at most 65,535 minutes. Unloading takes
  at least a minute.
- The three files have to be in the folder itself. A symbolic link that leads out of it is refused.
