# Reviews

## 2027-01-09, at af3bde6
No bug found.

### What I tried
- 4,000 random factories of up to 53 sections, half of them full of ties, with shared parts, scrap
  and delivery times, against a separate model in exact fractions. The steps, totals, longest wait,
  bottleneck, table and warned lines all agreed. Each step was beneath its own card, there was one
  arrow for each `feeds` and `told by`, and no line ran through a card.
- 21 forms of `delivery`, odd names, every Unicode character in one name, 3,000 damaged descriptions,
  and one description cut short at every byte. Nothing panicked, and the odd names gave valid XML.
- The same description twice, and a map or a table piped back in. All were refused.
- `-o` onto the description by other paths and descriptors, onto a folder and onto short files,
  printing to a full disk, and eight runs saving one file at once.
- 100,000 piles in a line, 1,000 processes with differing scrap, 20,000 planners, and a supplier with
  20,000 users. The slowest took about 2 s.
- Three maps, looked at in a browser, one of them with Hebrew and Cyrillic names.

### For the owner to decide
These follow README.md or NOTES.md, but could hurt a user. The worst is first.

1. **The header can promise deliveries that a process with no `stations` line may not manage.** At
   100 a day, Weld (`work 48 min`) feeds Pack (`work 1 min`, `stations 1`). The header says "The
   bottleneck is Pack, which limits deliveries to 480 a day". Weld needs 10 stations for today's
   demand, but only `--loads` shows that. Should the header say that some processes were left out?
2. **`-o` replaces any picture that begins with `<svg`.** `-o logo.svg` replaced a file that held
   `<svg>logo</svg>`, with exit 0 and no message. A map that was edited by hand would go the same way.
3. **`count 4.500` is four and a half.** Someone who writes thousands with a point gets a wait of
   0.045 days for 45, with no warning, though the card does say "4.5 in stock". `4,500` is refused.
4. **Two suppliers of one pile each supply all of it.** With a plain `feeds Coils` in both, and a
   demand of 100 a day, both cards say "Supplies 100 a day". Sharing takes `feeds Coils: 1/2`, which
   only NOTES.md explains.
5. **Two processes that only tell each other aren't flagged,** though no order reaches either.
6. **A file that appears at `-o` during a run is replaced, even if it's a description.** I copied one
   there 0.2 s into a run on 100,000 piles, and it became the map. That's an exception to NOTES.md's
   rule 9, but with a factory of ordinary size there's hardly time for it.
7. **The bottleneck's figure may be rounded up.** One station with `work 11 min` "limits deliveries
   to ≈43.64 a day", and `demand 43.64 per day` overloads it.

Two things are only cosmetic. A word of 19 letters, all Щ and Ю, overflows its card, as README.md
warns. And an order between a planner and a card in its own column can end a little to the right of
where it starts, such as the customer's to a planner straight above it. Rule 6 says "left or down".

## 2027-01-09, at 2f59144
No bug found. This review looked where the one above didn't, and its seven points still stand.

### What I tried
- 2,500 random factories, with shuffled sections and odd days, weeks and months, against a separate
  model in exact fractions. Every word on every card agreed, and so did the tooltips, the dashed
  cards, the headline and the share of work. Orders moved backward with up to nine planners, and no
  two unrelated lines ran together.
- The bottleneck's exact figure, given back as the demand in 391 of those. It overloaded nothing,
  and one part in 10^30 more always did.
- 480 maps with English, German, Russian or Greek names, with each label measured in a browser. None
  left its card, or was covered by a line or another label.
- 28 ways to write a number, names in another case or with accents typed two ways, loops of
  material, an empty timeline, UTF-16, and CR LF with a byte-order mark.
- Each way to spell `-o`, paths through `..` and broken links, a 255-byte name, one that isn't UTF-8,
  closed standard streams, a limit on file size, and a signal sent to each of 90 runs at about the
  time of saving. Each of the 90 left the old map or the whole new one.
- 100,000 warnings, to a reader that waited 12 s. None was lost.
- Bills of materials ten levels deep, with shared parts and scrap given to 14 decimals, as a
  spreadsheet gives it. They took 1.5 s at most. A single line of 200 such processes took 0.4 s, and
  one of 1,000, which no factory has, took 27 s.

### For the owner to decide
The worst is first.

1. **Two senders on one line hide competing instructions.** With planners Office and Sales,
   `told by Office: daily list, Sales: rush list` gives no flag and no warning. All that follows the
   first colon is taken as how Office tells, though the card does show those words.
   `told by Office, Sales` is refused. README.md never says that each sender needs its own line.
2. **Turkish names don't wholly ignore case.** With `stock Işık`, `feeds IŞIK` is refused with
   "nothing is named", and the two spellings are accepted as separate piles. NOTES.md says that names
   ignore case. That holds by Unicode's default rule, which pairs I with i and not with ı.
3. **In a wider font, labels collide.** The map asks for Helvetica, Arial or Liberation Sans, and
   README.md warns that widths are estimated. I switched examples/stool.vsm's map to DejaVu Sans, a
   usual fallback on Linux. "Changeover" ran into "30 min every 250" and obscured the 3, and the
   header reached the picture's edge.
4. **An invisible direction mark in a name scrambles the header.** If the longest wait's name has an
   unclosed U+202B, as pasted Hebrew might, the later phrases change places. With U+202E they're
   written backward, so "480 a day" shows as "yad a 084". The figures on the cards stay right.

## The owner's answers
The ticket "Five ways that a map misleads" had these changed: points 1, 3 and 7 of the first review,
and points 1 and 4 of the second. It settled all of their other points as built.
