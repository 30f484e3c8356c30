# Notes

## Open questions about the spec
- **What does a crossing weigh?** A road between two pages weighs 1, plus 1 for each sample route
  that took it. So roads that nobody sampled still count, and a reorganization helps before there
  are any samples. The price is that a trade may add a sampled crossing if it joins up more roads.
- **When are pages repartitioned?** A full page is split at once. Neighboring pages trade junctions
  only when `reorganize` is run, so that an edit stays quick and the saving can be shown.
- **Can two roads join the same junctions?** There is at most one in each direction. Adding it
  again sets its length.

## Rules that must always hold
1. A reorganization is accepted only if it lowers the weighted count of page crossings, and the
   saving that it reports is real.
2. Every page fits in the page size.
3. Moving junctions never changes the map: no junction or road is lost, added or altered, so no
   shortest route changes its length.
4. Every road leads to the page that its junction is really on, even after a kill.
5. A command's change is saved whole or not at all, and one that was confirmed is never lost.
6. A route that is printed is a real one, and none is shorter.
7. A damaged page is reported, and never used for an answer.
