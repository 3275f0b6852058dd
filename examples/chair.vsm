# A chair has ten minutes of work on its slowest branch, and takes three weeks to deliver.
title Stacking chair
day 8 h
week 5 days

customer Northwind Furniture
  demand 500 per week

planner Production control
  told by Northwind Furniture: daily call-off

planner Purchasing
  told by Production control: 6-week forecast

# The legs
supplier Tube mill
  feeds Steel tubes
  told by Purchasing: weekly order

stock Steel tubes
  count 800
  feeds Cut and bend: 1/3

process Cut and bend
  work 45 s
  feeds Legs
  told by Production control: weekly schedule

stock Legs
  count 1600
  feeds Weld frame: 4

process Weld frame
  work 3 min 30 s
  feeds Frames
  told by Production control: weekly schedule
  told by Assemble: shortage list

stock Frames
  count 250
  feeds Assemble

process Assemble
  work 5 min 45 s
  feeds Finished chairs
  told by Production control: daily list

stock Finished chairs
  count 250
  feeds Northwind Furniture

# The seat and the back
stock Fabric (m)
  count 450
  feeds Sew cushion: 0.75

process Sew cushion
  work 2 min
  feeds Cushions

stock Cushions
  count 400
  feeds Assemble: 2
