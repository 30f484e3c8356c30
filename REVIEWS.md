# Reviews

## 2027-01-08, of eb56e6c
I found no bug in the program, and two in the backup commands that README.md gives.

### Bugs
Both start from the grid under "Try it". Backing up is `cp -r map backup`, and restoring is
`rm -r map && cp -r backup map`, just as README.md says.

1. **A store that's reached through a link gets no backup.** Run `mv map real; ln -s real map`, which
   the program accepts. Back up, run `remove-junction 0`, and restore. `show 0` should print the
   junction, since the backup came first. It says "there is no junction 0", and no copy has it:
   `backup` is only another link to `real`. Nothing warns of that.
2. **After a second backup, a restore brings back the first.** Back up, run `add-road 0 1 5`, back up
   again, and restore. `route 0 1` should have length 5, as it did at the last backup. It has length
   100, and `check` says `ok`. The newer copy is in `backup/map`, and nothing says so.

### Gaps, for the owner to decide
README.md or NOTES.md names each of these, and I saw each happen.
- **A stale page gives a wrong route.** After `add-road 0 1 5`, I put that page's old bytes back.
  `route 0 1` gave 100, and `check` said `ok`.
- **Pages that have lost their journal pass for whole.** I killed a release of two lines as it saved,
  and removed the journal, as a copy of `pages` alone would. Routes showed one line and not the other,
  and `check` said `ok`.
- **A journal of format 1 mixes two maps.** Beside an older backup's pages, it brought back two of
  three later edits, and `check` said `ok`.
- **A restore during a change can take that change in.** With the folder replaced under a slowed
  `add-road`, the command warned and exited with 0, and the restored store had the new length.
- **Exit code 3 can follow a saved change.** When the folder's sync failed, `forget --keep 50` exited
  with 3 and had halved the trips. A script that retries would halve them again.
- **`shrink` can't rescue a full disk.** It exits with 3, and changes nothing.
- **The accepted slow cases hold up every route.** With pages of 64 KB, the national `reorganize`
  took 39 s. A sample of 20 journeys over a million junctions with roads of length 0 took 6 s.

These two aren't named anywhere:
- **Input that's cut short can be saved.** A release cut off at `add-road 0 1 15`, from a length of
  1500, set the length to 15 and exited with 0. The last line needs no ending.
- **Long one-way dead ends can slow a sample.** On a grid of 1000 by 1000, 2,000 journeys to a junction
  with no road in took 0.2 s. With a one-way dead end of 20,000 junctions off each corner, they took
  37 s. Dead ends of 3,000 made no difference, so I doubt that a real map meets this.

### What I tried that held
- About 1,400 random histories of 40 steps, against a model of my own that also read the file's
  bytes. They had four page sizes, hubs, loops, ties, mixed line endings, and ids, lengths and trips
  at their limits. The routes, trips, refusals, savings and shrunken sizes all agreed.
- About 1,100 kills and disk errors, each at one system call of `shrink`, `apply`, `sample`, `import`
  or `reorganize`, some on stores of format 1. Each left the old store or the new.
- Each page of a store with a flipped bit, zeroed or cut off, under nine commands.
- 100 shells at once that sampled, edited, reorganized, shrank, routed and checked one store.
- The national map at three page sizes, and emptied, shrunk and imported again. Also chains, trees,
  islands and one-way grids of a million junctions.
- Links, a store inside a store, `export` piped into `import`, and a full or closed output.
