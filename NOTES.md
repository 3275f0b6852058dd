# Notes

## Open questions
- **What counts as competing instructions?** Here, it's being told what to make by two or more
  senders. Only a process's own senders count, so one that's told by a planner whom nobody tells
  isn't flagged.
- **Is the work on four legs four times the work on one?** Here it isn't. The timeline follows one
  part through the factory, so quantities multiply demand and leave working time alone.
- **Are days calendar days?** Here they're working days, and "three weeks" is three working weeks.

## Rules that must always hold
1. The demand for a part is exactly what its users need: their demand times the quantity in each,
   with nothing rounded on the way.
2. A stock pile waits as many days as it takes the demand for that part to use it up.
3. The lead time is the time along one real branch, and no other branch takes longer. Parallel
   branches are never added together.
4. Every timeline step sits beneath the process or stock pile that it describes.
5. A process is flagged if nobody tells it what to make, or if several do, and never otherwise.
6. The map can be read: material moves to the right beneath the flow of orders, no box covers
   another, and no line runs through a box.
7. A description with a mistake gets a message that says where, and never a misleading map.
