# Notes

## Open questions about the spec
None.

## Rules that must always hold
1. Whichever parts I pull from the drawer, at any temperature in my range, what I build is inside
   the bounds that were printed.
2. A network is said to meet my target only if both of its worst-case extremes do.
3. I'm never told to use more of a part than I have.
4. No part in a suggestion can ever take more power than it's rated for.
5. I never see the same network twice, however its parts are rearranged.
6. The list is in order of worst-case error, and no better network was left out.
7. When I'm told that a tighter part beats adding another, it does, and what I'd build keeps every
   count, rating and `--total`.
8. When I'm told that another part wins, no smaller network that my stock and limits allow beats it,
   as it is or with one part tightened to any of the grades.
9. The heading never passes off a rounded figure as mine.
10. A board's pick list is exactly what its drawn networks need for all copies, and their spares.
    Together those are never more of a part than I have.
11. Each network that's drawn for a board meets its target and keeps its limits, and none with fewer
    parts would have, from what was left.
12. With the parts to buy, I can build every copy of the drawn and the short networks together.
13. Asking for spares never changes what any target gets.
14. With `--spares 0%`, every answer is the same as without `--spares`.
15. No value that I give on the command line is dropped in favor of another given there.
16. A board says that nothing meets a target only if no amount of the listed parts would.
17. The spares that a row gets and those that it lacks add up to its share.

## Other rules
- Networks that miss the target are listed too, and marked. Those that pass a count, a rating or
  `--total` never are.
- Of two networks with the same error, the one with fewer parts comes first, and then the one with
  the higher total resistance, taken at its low extreme. Those that still tie may come in either
  order, but the order of the stock list's lines never matters.
- Networks that are wired differently are different, even if their values are equal, such as
  (a + a) || (a + a) and (a || a) + (a || a).
- A line of the stock list, and its comment, ends at LF, CR LF or CR.
- A divider has at most four parts in all.
- Ratings are checked against `--load`. Without one, the report says that they weren't.
- Lines for the same part add up. A part with no rating has no power limit, and the report says so.
- A part's name gives its drift and rating only if another stocked part has its value and tolerance.
  A part's figures are never rounded, so one that no decimal equals is printed as a fraction: 1/3W.
- A tighter part may be one in stock or one to buy.
- A part to buy keeps the value, drift and rating of the one that it replaces. Its tolerance is one
  of 10, 5, 2, 1, 0.5, 0.25, 0.1, 0.05, 0.02 and 0.01%, and it has to win outright.
- It may replace one part of any network with fewer parts than the larger one, if that network keeps
  the counts, the ratings and `--total` as it's stocked. The loosest grade that wins is taken, then
  the least error, and then the fewest parts. Any that still tie will do. Its formula keeps the
  order that the network has as it's stocked.
- The best network of each size after the first is compared with the best of all the smaller sizes:
  the one with the least error, and then the fewest parts.
- A tighter part from stock is said to win when the smaller network beats the larger, and its
  loosest part is tighter than that one's, even if tightness isn't the reason.
- No part to buy is shown where another part doesn't help.
- `m` is milli and `M` is mega. A number has at most 30 digits, so that the search's float estimates
  can't overflow. Results are printed to six significant digits, and are judged before rounding.
  A part's power is rounded up, but never past its rating.
- The heading gives a figure in full if a decimal of at most 30 significant digits equals it. Any
  other follows the word "about", with six digits, or more if it has more before its point.
- A stock list is refused if it has a part of zero ohms, a tolerance of 100% or more, or a part that
  could drift by 100% or more at the given temperatures.
- A board's targets are served from the tightest `--within` to the loosest, with ties in the board's
  order. Each takes the network with the fewest parts that meets it from what's left, for every
  copy, then the least error, and then the ties above. No choice is revisited.
- A target with no such network takes nothing. It's short if an unlimited supply of every listed
  part would give it one. That's chosen in the same way, with no preference for parts that are left.
- A board's names differ by case, so R1 and r1 are two targets. Its options are spelled as on the
  command line, so `--ohms=1k` will do.
- A board's comments, blank lines and line ends are as in the stock list. One that isn't UTF-8 is
  unreadable.
- A default on the command line has to be well formed even if every line overrides it. Drift is only
  checked at the temperatures that a line ends up with, and against every listed part.
- A mistake in the command line is reported before one in the stock list, and that before one in
  the board.
- In a board's report, a part keeps its name after its twin has run out, even if that twin is listed
  with a count of zero.
- A row of the pick list gets `--spares` of its count, rounded up once for the row, or all that's
  left of that part if that's less. They come off what the row leaves.
- The short targets' need for a part is added up over all copies, and gets the same share, rounded
  up once. "To buy" is that sum, beyond what the pick list leaves after its own spares. So a part
  may have to be bought only because of spares.
- `--spares` without `--board` is reported before `--copies` without it.
