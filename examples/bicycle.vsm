# Branches that merge into branches, kanban loops, and a part that two assemblies share.
title City bicycle
day 7 h 30 min

customer Dealers
  demand 1200 per month

planner Sales
  told by Dealers: web orders

planner MRP
  told by Sales: monthly plan

supplier Tube works
  feeds Tube sets
  told by MRP: monthly order
stock Tube sets
  count 540
  feeds Weld
process Weld
  work 14 min
  feeds Raw frames
  told by MRP: weekly schedule
stock Raw frames
  count 210
  feeds Paint
process Paint
  work 6 min
  feeds Painted frames
  told by MRP: color batches
  told by Sales: rush list
stock Painted frames
  count 150
  feeds Final assembly
process Final assembly
  work 18 min
  feeds Boxed bicycles
  told by Sales: daily sequence
stock Boxed bicycles
  count 320
  feeds Dealers

process Lace wheel
  work 5 min
  feeds Wheels
  told by Wheels: kanban
stock Wheels
  count 180
  feeds Final assembly: 2
stock Spokes
  count 21600
  feeds Lace wheel: 36
process Cut spokes
  work 2 s
  feeds Spokes
stock Hubs
  count 240
  feeds Lace wheel
process Build hub
  work 90 s
  feeds Hubs
  told by Lace wheel: kanban
stock Bearings
  count 1800
  feeds Build hub: 2
  feeds Final assembly: 4
