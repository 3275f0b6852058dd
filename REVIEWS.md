# Reviews

## 2027-01-09, at af3bde6
No bug found.

### What I tried
- 4,000 random factories of up to 53 sections, half of them full of ties, with shared parts, scrap
  and delivery times, against a separate model in exact fractions. The steps, totals, longest wait,
  bottleneck, table and warned lines all agreed. Each step was beneath its own card, there was one
  arrow for each `feeds` and `told by`, and no line ran through a card.
- 21 forms of `delivery`, odd names, every Unicode character in one name, 3,000 damaged descriptions,
  and one description cut short at every byte. Nothing panicked, and the odd names gave valid XML.
- The same description twice, and a map or a table piped back in. All were refused.
- `-o` onto the description by other paths and descriptors, onto a folder and onto short files,
  printing to a full disk, and eight runs saving one file at once.
- 100,000 piles in a line, 1,000 processes with differing scrap, 20,000 planners, and a supplier with
  20,000 users. The slowest took about 2 s.
- Three maps, looked at in a browser, one of them with Hebrew and Cyrillic names.

### For the owner to decide
These follow README.md or NOTES.md, but could hurt a user. The worst is first.

1. **The header can promise deliveries that a process with no `stations` line may not manage.** At
   100 a day, Weld (`work 48 min`) feeds Pack (`work 1 min`, `stations 1`). The header says "The
   bottleneck is Pack, which limits deliveries to 480 a day". Weld needs 10 stations for today's
   demand, but only `--loads` shows that. Should the header say that some processes were left out?
2. **`-o` replaces any picture that begins with `<svg`.** `-o logo.svg` replaced a file that held
   `<svg>logo</svg>`, with exit 0 and no message. A map that was edited by hand would go the same way.
3. **`count 4.500` is four and a half.** Someone who writes thousands with a point gets a wait of
   0.045 days for 45, with no warning, though the card does say "4.5 in stock". `4,500` is refused.
4. **Two suppliers of one pile each supply all of it.** With a plain `feeds Coils` in both, and a
   demand of 100 a day, both cards say "Supplies 100 a day". Sharing takes `feeds Coils: 1/2`, which
   only NOTES.md explains.
5. **Two processes that only tell each other aren't flagged,** though no order reaches either.
6. **A file that appears at `-o` during a run is replaced, even if it's a description.** I copied one
   there 0.2 s into a run on 100,000 piles, and it became the map. That's an exception to NOTES.md's
   rule 9, but with a factory of ordinary size there's hardly time for it.
7. **The bottleneck's figure may be rounded up.** One station with `work 11 min` "limits deliveries
   to ≈43.64 a day", and `demand 43.64 per day` overloads it.

Two things are only cosmetic. A word of 19 letters, all Щ and Ю, overflows its card, as README.md
warns. And an order between a planner and a card in its own column can end a little to the right of
where it starts, such as the customer's to a planner straight above it. Rule 6 says "left or down".
