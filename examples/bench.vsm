title Bench

customer Shop
  demand 500 per week

planner Office
  told by Shop: weekly order

stock Legs
  count 6000
  feeds Glue: 4

stock Seats
  count 200
  feeds Glue

process Glue
  work 10 min
  feeds Shop
  told by Office: daily list
