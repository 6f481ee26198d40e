# Notes

## Open questions about the spec
- **What is a tighter part?** It could be one that's in stock, or one to buy. The report shows both.
  For one to buy, it only tries changing a single part of the best network of each size.
- **Power ratings need a load,** which the spec doesn't mention. It's given by `--load`. Without
  one there's nothing to hold a rating against, and the report says that power wasn't checked.
- **Is a divider's limit four parts in all, or four in each leg?** It's taken as four in all.

## Rules that must always hold
1. Whichever parts I pull from the drawer, at any temperature in my range, what I build is inside
   the bounds that were printed.
2. A network is said to meet my target only if both of its worst-case extremes do.
3. I'm never told to use more of a part than I have.
4. No part in a suggestion can ever take more power than it's rated for.
5. I never see the same network twice, however its parts are rearranged.
6. The list is in order of worst-case error, and no better network was left out.
7. When I'm told that a tighter part beats adding another, it does.
