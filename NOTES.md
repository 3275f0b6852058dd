# Notes

## Open questions
None.

## Rules that must always hold
1. The demand for a part is exactly what its users need: their starts times the quantity in each,
   with nothing rounded on the way. A process starts its demand ÷ (1 − scrap).
2. A stock pile waits as many days as it takes the demand for that part to use it up. With no `month`
   line, a month's demand in stock waits exactly four working weeks, whatever the week's length.
3. The lead time is the time along one real branch, counting its supplier's delivery time, and no
   other branch takes longer. Parallel branches are never added together, and that branch's waiting
   and working add up to the lead time exactly.
4. Every timeline step sits beneath the process, stock pile or supplier that it describes.
5. A process is flagged about its instructions if nobody tells it what to make, or if several do,
   and never otherwise. It's marked as overloaded just when its load, unrounded, is over 100%.
6. Deliveries are limited to exactly the bottleneck's figure: at that demand, unrounded, no process
   is overloaded, and at any more the bottleneck is. Nor is any overloaded at the figure that the
   header shows. The header never names a bottleneck without saying how many processes that take
   time were left out, if any were.
7. A supplier's delivery time changes no demand, load or warning.
8. The map can be read: material moves to the right beneath the flow of orders, no box covers
   another, and no line runs through a box. An order from a planner or the customer never goes to a
   card further right, unless it's between planners who tell each other in a loop. Its line may jog
   within one column.
9. A description with a mistake gets a message that says where, and never a misleading map.
10. Saving a map never changes a file that holds a description when the run looks at it.

## Other rules

### Reading a description
- A description is UTF-8, and its lines may end with LF, CR LF or CR, in any mix.
- Names ignore case and extra spaces, have to be unique, and can't have a colon. Case goes by
  Unicode's default rule, so Turkish `Işık` and `IŞIK` are different names.
- The digits around a colon in a `told by` line's words may be in any script. Only `:` is a colon.
- `stations` goes by its value, so `2.0` and `4/2` are 2.
- These are refused: material that loops or doesn't reach the customer, a demand or a quantity of
  zero, a factory with no process or stock, anything that tells itself, and a section that names the
  same user or sender twice. To show two rival lists from one office, make each a planner.

### Time and flags
- Quantities multiply demand and not working time. The timeline follows one part through the
  factory, so it shows the work on one leg, and not on four.
- Work is done in working time, so 24 h of it is three days if a day is 8 h.
- The customer takes no time, and has no timeline step.
- A shared part waits by its total demand. A shared supplier has one delivery time for all its users,
  whatever their quantities.
- If branches tie for slowest, the one whose start is listed first wins. If they start at the same
  shared part, its first `feeds` line wins.
- If waits tie for the longest, the header names the one that a part reaches first.
- Only a process's own senders count for its flag. An instruction needn't lead back to the customer,
  since planning to a forecast is common. So a process that's told by a planner whom nobody tells
  isn't flagged, and nor are two processes that only tell each other.

### The map and the table
- A shared part is drawn in full on its slowest way to the customer, and each of its other users gets
  a dashed card that points there. A supplier's dashed cards don't repeat its delivery time.
- A planner stands as far left as lets its orders move backward, and the customer moves right to
  stay under the last one. An order from any other stage goes whichever way its receiver is.
- Planners have five colors, so a sixth repeats the first. Orders from processes, piles and
  suppliers all share one color.
- A line that gives the default is still shown on its card, and `scrap 0%` shows the starts too.
- A figure is shown to two decimals, or to two digits if it's small, with halves rounded up. The
  header's limit, which is rounded down, has as many decimals. A figure that was rounded has "≈". The
  headline's days and weeks have one decimal, and "about" instead. Seconds that round to 60 become a
  minute. Quantities are never rounded, and a stage's tooltip has its exact demand.
- A card gives takt as a time, such as "5 min 20 s". A load just over 100% reads "≈100%" there, and
  100 in the table.
- A control code in a name becomes U+FFFD in the table, so that a terminal can't obey it.

### Saving
- Saving over the description itself is refused with its own message, in place of "isn't a map".
  Any file with just the same contents counts as the description. Both refusals come before a
  mistake in the description, and after a failure to read it.
- `--loads -o -` is refused before the description is read.
- `-o /dev/stdout` is a link, and goes by where standard output leads. So `vsm a -o /dev/stdout >> b`
  is refused if b holds anything but a map. With `--loads`, the table follows the map there.
- A run that fails leaves an old map alone, unless it's only the table that can't be printed, since
  the map is saved first.
