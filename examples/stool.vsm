customer Shop
  demand 90 per day
process Assemble
  work 5 min
  scrap 10%
  stations 1
  feeds Shop
stock Legs
  count 4000
  feeds Assemble: 4
process Cut
  work 30 s
  scrap 20%
  changeover 30 min every 250
  uptime 80%
  stations 1
  feeds Legs
  told by Legs: kanban
stock Tubes
  count 1000
  feeds Cut: 1/2
