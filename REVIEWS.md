# Reviews

## 2027-01-08, of eb56e6c
I found no bug in the program, and two in the backup commands that README.md gives.

### Bugs
Both start from the grid under "Try it". Backing up is `cp -r map backup`, and restoring is
`rm -r map && cp -r backup map`, just as README.md says.

1. **A store that's reached through a link gets no backup.** Run `mv map real; ln -s real map`, which
   the program accepts. Back up, run `remove-junction 0`, and restore. `show 0` should print the
   junction, since the backup came first. It says "there is no junction 0", and no copy has it:
   `backup` is only another link to `real`. Nothing warns of that.
2. **After a second backup, a restore brings back the first.** Back up, run `add-road 0 1 5`, back up
   again, and restore. `route 0 1` should have length 5, as it did at the last backup. It has length
   100, and `check` says `ok`. The newer copy is in `backup/map`, and nothing says so.

### Gaps, for the owner to decide
README.md or NOTES.md names each of these, and I saw each happen.
- **A stale page gives a wrong route.** After `add-road 0 1 5`, I put that page's old bytes back.
  `route 0 1` gave 100, and `check` said `ok`.
- **Pages that have lost their journal pass for whole.** I killed a release of two lines as it saved,
  and removed the journal, as a copy of `pages` alone would. Routes showed one line and not the other,
  and `check` said `ok`.
- **A journal of format 1 mixes two maps.** Beside an older backup's pages, it brought back two of
  three later edits, and `check` said `ok`.
- **A restore during a change can take that change in.** With the folder replaced under a slowed
  `add-road`, the command warned and exited with 0, and the restored store had the new length.
- **Exit code 3 can follow a saved change.** When the folder's sync failed, `forget --keep 50` exited
  with 3 and had halved the trips. A script that retries would halve them again.
- **`shrink` can't rescue a full disk.** It exits with 3, and changes nothing.
- **The accepted slow cases hold up every route.** With pages of 64 KB, the national `reorganize`
  took 39 s. A sample of 20 journeys over a million junctions with roads of length 0 took 6 s.

These two aren't named anywhere:
- **Input that's cut short can be saved.** A release cut off at `add-road 0 1 15`, from a length of
  1500, set the length to 15 and exited with 0. The last line needs no ending.
- **Long one-way dead ends can slow a sample.** On a grid of 1000 by 1000, 2,000 journeys to a junction
  with no road in took 0.2 s. With a one-way dead end of 20,000 junctions off each corner, they took
  37 s. Dead ends of 3,000 made no difference, so I doubt that a real map meets this.

### What I tried that held
- About 1,400 random histories of 40 steps, against a model of my own that also read the file's
  bytes. They had four page sizes, hubs, loops, ties, mixed line endings, and ids, lengths and trips
  at their limits. The routes, trips, refusals, savings and shrunken sizes all agreed.
- About 1,100 kills and disk errors, each at one system call of `shrink`, `apply`, `sample`, `import`
  or `reorganize`, some on stores of format 1. Each left the old store or the new.
- Each page of a store with a flipped bit, zeroed or cut off, under nine commands.
- 100 shells at once that sampled, edited, reorganized, shrank, routed and checked one store.
- The national map at three page sizes, and emptied, shrunk and imported again. Also chains, trees,
  islands and one-way grids of a million junctions.
- Links, a store inside a store, `export` piped into `import`, and a full or closed output.

## 2027-01-08, of 220bd02
This looked where the review above didn't. I found one slow case and one small fault, but no wrong
answer, lost data or panic. The two backup bugs above are still open. "The national map" is the file
`roads` that `slow/national.py FOLDER` makes, imported into a new store. Times are on four cores.

### Bugs
1. **A sample takes minutes if neither end of its journeys has a road in.** A count of through traffic
   would be like that if it named each border crossing by its inbound side. The national map has 3,314
   such junctions, and this makes 6,626 different journeys between them:

       awk '{ out[$1]; in_[$2] } END { for (j in out) if (!(j in in_)) print j }' roads | sort -n |
         awk 'NR > 1 { print last, $1; print $1, last } { last = $1 }' > through

   `sample through` should take about a second, since it takes 0.4 s with the same ends and a start on
   a main road, and README.md doesn't list this among the slow cases. It took **174 s**, with the store
   locked against every route. Its answer was right, that none has a route. Running `route` once for
   each line took only 38 s. The slow sample in the review above needed a contrived map, but this
   doesn't. Journeys drawn at random would seldom meet it.
2. **A store can't be named with `/.` at the end.** On the grid under "Try it", `./roads map/. check`
   should print `ok`, as it does for `map/./`, and for `.` inside the folder. It exits with 3, the code
   for damage or a failed disk, and says "the path or the operation is invalid". So do `stats` and
   `add-road`. `./roads new/. create` makes the folder, leaves it empty and exits with 3.

### Gaps, for the owner to decide
README.md and NOTES.md name none of these.
- **A killed command can leave a large hidden file, which `shrink` may not give back.** I killed the
  national import just before its journal got its name. That left `.journal.….saving~`, of 181 MB.
  `shrink` printed `bytes: 12288 -> 12288` and kept the file, so a backup would carry it. The next
  saved change removed it, and three kills left only one. Ctrl-C can leave one too.
- **A road that's "closed" by giving it the greatest length slows a sample.** On the national map,
  2,000 short journeys into a new two-way dead end took 0.3 s when its length was 1,000,000, and 23 s
  when it was 4,294,967,295. Closing 1% of all roads that way didn't slow the usual sample.
- **`reorganize` takes quadratic time on a chain whose trips rise at every road.** With two-way roads
  from each i to i + 1, and a sample of the lines `i i+1 i+1`, it took 4 s for 50,000 junctions and
  93 s for 200,000. Such a slope of trips on the national map took 1.3 s, so I doubt that a real map
  meets this.
- **One bad bit in an emptied page stops `export`.** It stops `stats`, `forget`, `reorganize` and
  `shrink` too. Every road is intact and routes work, but no command repairs it or gets the map out.
- **A backup by hard links isn't one.** After `cp -al map backup`, an `add-road` to `map` changed
  `backup` too.

### What I tried that held
- 295 maps of 3,600 to 32,400 junctions, on one to four cores and at six page sizes, against a Dijkstra
  search of my own over the file's bytes. They had many ties, roads of length 0 and lengths near 2^32.
  All four lines of 17,700 routes agreed. So did each road's trips from 62,200 sampled journeys, through
  three rounds of `sample`, `reorganize` and `shrink` on each map.
- 720 runs of eight commands under SIGINT, SIGTERM, SIGHUP, a stop and resume, or a limit on file size
  or open files. Each left just the old pages or the new, and the new whenever it exited with 0. With
  very few open files allowed, the exit code can be 102, which README.md doesn't give.
- The national map imported in four shuffled parts, with up to 30% of its roads of length 0, with
  lengths 100,000 times as great, with millions of trips a journey, and with a journey for every road.
  Also maps with 140 two-way roads at a junction.
- A byte-order mark split across reads, comments that aren't UTF-8, named pipes, a folder as input,
  closed standard streams, odd forms of numbers, misplaced options, and odd names for a store.

I didn't try power cuts, network disks, or a store that several users share.
