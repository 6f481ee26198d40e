# Notes

## Open questions about the spec
None.

## Rules that must always hold
1. Whichever parts I pull from the drawer, at any temperature in my range, what I build is inside
   the bounds that were printed.
2. A network is said to meet my target only if both of its worst-case extremes do.
3. I'm never told to use more of a part than I have. On a board, that goes for the whole pick list,
   which is exactly what the drawn networks need for all copies, and their spares.
4. No part in a suggestion can ever take more power than it's rated for.
5. I never see the same network twice, however its parts are rearranged.
6. The list is in order of worst-case error, and no better network was left out.
7. When I'm told that a tighter part beats adding another, it does, and what I'd build keeps every
   count, rating and `--total`.
8. When I'm told that another part wins, no smaller network that my stock and limits allow beats it,
   as it is or with one part tightened to any of the grades.
9. The heading never passes off a rounded figure as mine.
10. No value that I give on the command line is dropped in favor of another given there.
11. Each network that's drawn for a board meets its target and keeps its limits, and none with fewer
    parts would have, from what was left.
12. A board says that nothing meets a target only if no amount of the listed parts would.
13. With the parts to buy, I can build every copy of the drawn and the short networks together.
14. Asking for spares never changes what any target gets, and asking for 0% changes nothing at all.
15. The spares that a row gets and those that it lacks add up to its share.

## Other rules
Reading the input:
- A line of the stock list or the board, and its comment, ends at LF, CR LF or CR. Both have to be
  UTF-8.
- `m` is milli and `M` is mega. A number has at most 30 digits, so that the search's float estimates
  can't overflow.
- Lines for the same part add up. A part with no rating has no power limit, and the report says so.
- A stock list is refused if it has a part of zero ohms, a tolerance of 100% or more, or a part that
  could drift by 100% or more at the given temperatures. On a board, drift is only checked at the
  temperatures that a line ends up with, and against every listed part.
- A board's names differ by case, so R1 and r1 are two targets. Its options are spelled as on the
  command line, so `--ohms=1k` will do.
- A default on the command line has to be well formed even if every line overrides it.
- A mistake in the command line is reported before one in the stock list, and that before one in
  the board. Without `--board`, a stray `--spares` is reported before a stray `--copies`.

Ranking networks:
- Networks that miss the target are listed too, and marked.
- `--parts` counts both legs of a divider.
- Where a tie goes to the higher total resistance, that's taken at its low extreme. Networks that
  still tie may come in either order. A board breaks ties in the same way.
- Networks that are wired differently are different, even if their values are equal, such as
  (a + a) || (a + a) and (a || a) + (a || a).

The part to buy:
- Its tolerance is one of the grades, which are 10, 5, 2, 1, 0.5, 0.25, 0.1, 0.05, 0.02 and 0.01%.
- It goes in a network that the stock's counts allow as it's stocked, and the formula keeps that
  network's order. Of those that tie, any will do.
- None is shown where another part doesn't help.

A board's short targets:
- A short target's network is chosen as a drawn one is, from an unlimited supply of every listed
  part, with no preference for parts that are left.
- Their need for a part is added up over all copies, and its spares are rounded up once. The pick
  list takes its own spares first, so a part may have to be bought only because of spares.

Printing:
- A part's name gives its drift and rating only if another stocked part has its value and tolerance.
  In a board's report, that twin counts even if it has run out or is listed with a count of zero.
- A part's figures are never rounded, so one that no decimal equals is printed as a fraction: 1/3W.
- Results are printed to six significant digits, and are judged before rounding. A part's power is
  rounded up, but never past its rating.
- The heading gives a figure in full if a decimal of at most 30 significant digits equals it. Any
  other follows the word "about", with six digits, or more if it has more before its point.
