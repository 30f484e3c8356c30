# Notes

## Open questions about the spec
None.

## Rules that must always hold
1. A reorganization is accepted only if it lowers the weighted count of page crossings, and the
   saving that it reports is real.
2. Every page fits in the page size.
3. Moving junctions never changes the map: no junction or road is lost, added or altered, so no
   shortest route changes its length.
4. Every road leads to the page that its junction is really on, even after a kill.
5. A command's change, such as a whole release, is saved whole or not at all, even after a kill, and
   no other command sees a part of it. A change that was confirmed is never lost. A command that's
   refused changes nothing, and nor does a sample that stops for damage.
6. A route that is printed is a real one, and none is shorter.
7. A damaged page is reported, and never used for an answer.
8. A store that was only killed or lost power, at any moment, recovers by itself. Within the limits
   that README.md gives, a leftover journal never mixes two maps, and pages that a kill left with part
   of a change never give an answer without their journal.
9. The same lines give the same result, whichever endings they have.
10. Dividing or joining never changes the shortest length, or whether there's a route, between
    junctions that exist both before and after. A `divide` followed by a `join` of its new junction
    gives back the same roads, lengths and trips.
11. After a `shrink`, the store has no emptied page, so a second one gives back nothing. Two junctions
    share a page after it exactly if they did before it, so `stats` prints just what it did.
12. A restore done as README.md says gives the roads and trips of the last backup that succeeded. A
    backup that fails keeps the earlier one, and a restore that fails keeps the store. A link and its
    folder stay the same store.

## Other rules
**Roads and edits**
- There is at most one road in each direction between two junctions. If an import lists a road twice,
  the later line sets its length.
- A road may have length 0, or lead back to its own junction.
- Removing a junction's last road leaves the junction, though `export` doesn't list it.
- Setting a road's length keeps its trips. No edit sends earlier samples along another route.
- `remove-road --both-ways` is refused unless both roads exist.

**Input**
- A STORE that ends in `/` or `/.` is the folder itself.
- In the input of `import`, `sample` and `apply`, a line ends at LF, CR LF or CR alone, in any mix.
  Any ending closes a comment. Line numbers count blank lines and comments too.
- One bad line, unknown junction or overflowing count refuses a whole import or sample.

**Routes and samples**
- Among routes of equal length, the choice doesn't depend on the pages.
- `pages searched` counts the pages that Dijkstra's algorithm would look at before it reaches the
  end. The search that's run may read a few more, and damage to those doesn't stop the route.
- A sampled journey with no route isn't an error, and its trips are reported apart.
- A sample that reads the whole map stops at the first damaged page, whether or not its journeys
  need it. It exits with 3, and names the page as `check` does. `reorganize` stops there too.
- A `route`, or a sample too small to read the whole map, may leave damage that it doesn't need for
  `check` to find. That includes pages that the start of a journey with no route can reach.
- `forget --keep` rounds each count down.

**Releases**
- A DISTANCE of 2^32 or more is malformed.
- If junctions of the finished map don't fit on a page, the refusal names the lowest such id, and no
  line.
- A road that a release removes and adds again starts with 0 trips. The report goes by ids and
  lengths, so that road counts only if its length differs.
- When `divide` divides a road back, the part from NEW to FROM is rounded down (0 if the forward
  length is 0). A `divide` is refused if the road is missing, FROM is TO, NEW exists or DISTANCE is
  above the length, and gives the first such reason.
- `join` takes a junction whose only roads are from A and to B, or those and both roads back, where
  all three differ. It's refused if a road that it would make is there already, or would be too long.
- A release puts each new junction beside a neighbor that it has in the finished map, or beside the
  nearest id if no roads link it to the rest. One that's removed and made again is placed as new.

**Pages**
- A full page is split at once, but pages trade junctions only on `reorganize`.
- Roads that nobody sampled still have weight, so a trade may add a sampled crossing if it joins up
  more roads.
- `shrink` moves the last pages in use into the gaps, and the rest keep their numbers. The trades that
  `reorganize` finds depend on those numbers, so a later one may differ from what it would have been.
- `shrink` reads every page, even if there's nothing to give back. At the first damaged page it exits
  with 3, and changes nothing.
- `shrink` measures the file once any leftover journal is finished. If that's a killed shrink's own,
  finishing it cuts the file, so the same size is printed twice.

**Saving**
- Commands that only read run side by side. A change waits for those that are running, and any that
  come later wait for it. So a change behind a long `check` holds up routes too.
- A change counts once its journal is saved. If the disk fails after that, the command warns and
  exits with 0, and the next change finishes the work.
- A journal goes by a store's history, and not by its folder. Pages from before a change that was
  later undone are from another moment. Two stores that had just the same changes count as one.
- Pages with an unfinished change, beside some other journal, get the message that it doesn't belong
  to them. Once it's removed, they get the message that their own is missing.
