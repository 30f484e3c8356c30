# Roads Packed by Connection

This program stores a road map on disk, and finds shortest routes in it. On a large map, a search
spends most of its time fetching data. So the program keeps junctions that are used together close
together in its file, and can repack them as roads and travel patterns change.

It uses these words:
- A *junction* is a point on the map, with a number as its id. A *road* leads one way from one
  junction to another, and has a length.
- A *store* is a folder that holds one map, in a file named `pages`.
- A *page* is a block of that file, usually of 4096 bytes, which is always read whole. Most pages hold
  some junctions and the roads that leave them.
- A *crossing* is a step along a road from one page to another, which may make a search fetch a page.
- A *sample* is a list of typical journeys. Each has a start, an end and a number of *trips*, which is
  how often it's made. The store adds those trips to each road of the journey's shortest route.
- *Weighted crossings* measure how badly a map is packed. Each road between two pages counts as 1,
  plus 1 for each of its trips. A *reorganization* lowers that count by *trades*, each of which moves
  junctions between two pages.
- A *journal* is a second file in the store. A change is saved there before it's copied into `pages`,
  so if a command is killed, the next one recovers by itself.

## Try it
The main job has three steps: import a map, give it a sample, and reorganize it. Run these commands
from the project's top folder. They build the program, make the store `tmp/map` from a grid of 30 by
30 junctions, and pack it for traffic along the grid's rows.

    stet build -o tmp/roads
    cd tmp
    awk 'BEGIN { for (j = 0; j < 900; j++) {
      if (j % 30 < 29) { print j, j + 1, 100; print j + 1, j, 100 }
      if (j < 870) { print j, j + 30, 100; print j + 30, j, 100 } } }' > grid.txt
    ./roads map create
    ./roads map import grid.txt
    seq 0 30 870 | awk '{ print $1, $1 + 29, 10 }' | ./roads map sample
    ./roads map reorganize

The last command prints:

    trades: 120
    pages of junctions: 49 -> 31
    roads between pages: 972 -> 830
    sample crossings: 3130 -> 500
    weighted crossings: 4102 -> 1330
    saved: 2772

So the sample's 300 trips now make 500 crossings, where they made 3,130. To find a route, name its
two ends:

    ./roads map route 0 5

That prints:

    length: 500
    junctions: 0 1 2 3 4 5
    page crossings: 0
    pages searched: 2

The later examples go on in order from here, in the folder `tmp`. To start again, remove `tmp/map`.

## Commands
Run each as `roads STORE COMMAND`, where STORE is the store's folder. A FILE that's left out is
standard input.

| Command | What it does |
|-|-|
| `create [--page-size N]` | Makes an empty store. N is a power of two from 512 to 65536, and 4096 by default |
| `add-road FROM TO LENGTH [--both-ways]` | Adds a one-way road and any new junction, or sets the road's length |
| `remove-road FROM TO [--both-ways]` | Removes a road |
| `remove-junction ID` | Removes a junction and all of its roads |
| `import [FILE]`, `export` | Adds or prints roads, as lines of `FROM TO LENGTH` |
| `apply [FILE] [--dry-run]` | Applies a map release as one change, and prints how the map differs |
| `show ID` | Prints a junction's page and roads |
| `route FROM TO` | Prints a shortest route, its page crossings and the pages searched |
| `sample [FILE]` | For each line of `FROM TO [TRIPS]`, counts trips along the shortest route |
| `forget [--keep PERCENT]` | Drops those counts, or scales them down, when travel patterns change |
| `reorganize [--dry-run]` | Trades junctions between pages, and prints the crossings saved |
| `shrink` | Gives back the space of emptied pages, and prints the file's size before and after |
| `stats` | Prints sizes and crossings |
| `check` | Reads the whole store, and reports any damage |

The exit code is 0 for success, 1 for a refusal such as no route, 2 for bad input, and 3 for damage or
a failed disk. NOTES.md has the finer rules.

## Giving back space
A reorganization or a removal can empty pages. Later changes reuse them, but only `shrink` makes the
file smaller. Take the grid as "Try it" left it, just after the reorganization emptied 18 pages:

    ./roads map shrink

That prints:

    bytes: 229376 -> 155648

Pages move whole, so `stats` prints just what it did, though the page numbers in `show` may change.

## Applying a map release
A *release* is a list of edits, one on each line. They take effect in order, and are saved all
together or not at all. As in all input, blank lines are skipped, and `#` starts a comment.

| Line | What it does |
|-|-|
| `add-road FROM TO LENGTH`, `remove-road FROM TO`, `remove-junction ID` | The same as those commands, with no options |
| `divide FROM TO NEW DISTANCE` | Puts the junction NEW that far along the road, and divides any road back in proportion. Each part keeps all the trips |
| `join ID` | Removes a junction that only lies along a street. Each way, its two roads become one, with the sum of their lengths and the smaller of their trips |

Take the grid as it is now: sampled, reorganized and shrunk. This release opens a side street, makes
a street one-way and rounds off a corner:

    printf '%s\n' \
      'divide 14 15 900 40' \
      'add-road 900 901 25' \
      'add-road 901 900 25' \
      'remove-road 44 45' \
      'join 899' | ./roads map apply

That prints:

    junctions added: 2
    junctions removed: 1
    roads added: 8
    roads removed: 7
    lengths changed: 0

The report compares the map before with the map after, so lines that cancel out count for nothing.
The route from 0 to 29 still has length 2900, and its street keeps its trips.

The first malformed line exits with 2, and otherwise the first refused line exits with 1. Only the
finished map has to fit its pages. `--dry-run` gives the same report or error, and saves nothing.

## Backing up and restoring
Back up while no command is changing the store. `export` isn't enough, since it leaves out the trips.
These commands can be repeated, and `map` may be the store's folder or a link to it:

    mkdir -p backups/last && rm -rf backups/new && cp -RL map backups/new &&
      ./roads backups/new apply < /dev/null > /dev/null && ./roads backups/new check &&
      sync backups/new/pages && mv backups/new/pages backups/last/pages && sync

To restore that backup, stop any commands on the store, which may be damaged or gone, and run:

    ./roads backups/last check && mkdir -p "$(readlink -f map)" &&
      cp backups/last/pages map/pages.new && sync map/pages.new &&
      { ./roads map apply < /dev/null > /dev/null 2>&1 || true; } &&
      mv map/pages.new map/pages && rm -f map/journal && sync

An empty `apply` finishes any leftover journal, so that `pages` is the whole store, and one `mv` can
replace it. So a backup that fails keeps the earlier one, and a restore that fails keeps the store.
Either then exits with a code other than 0, and may leave `backups/new` or `map/pages.new`, which you
can remove. If either is killed, run it again. A store that doesn't pass `check` gets no backup. To
restore a folder that you copied in some other way, first back that up, with its name in place of
`map`, which replaces the last backup.

Just copying a backup *over* the folder can leave a killed command's journal there. A journal is only
used with the pages that it was saved for. Beside pages from another moment or another store, every
command that opens the store exits with 3, says that the journal doesn't belong to these pages, and
changes nothing. Remove `map/journal` then, and the backup works as it did. Remove a journal at no
other time, since the pages may have only a part of its change. A backup of the very moment before
the killed change has that change finished on it.

If a kill left the pages with part of a change, and their journal is then lost, as in a copy of `pages`
alone, every command that opens the store exits with 3, says that a change is unfinished and its
journal is missing, and changes nothing. Put that journal back, and the store recovers. Otherwise
restore a backup. Pages that the kill left wholly old or wholly new may be refused too.

## Limits
**Sizes and input**
- Ids are whole numbers below 2^64, and lengths and trips are below 2^32.
- A junction and its roads must fit on one page, and a road past that is refused. A junction takes
  12 bytes, a road out 20 and a road in 8, so a page of 4096 bytes allows 145 two-way roads.
- The last line of input needs no ending. So input that's cut short inside its last number is saved,
  with the shorter number.
- The packing is good, but it isn't the best possible.

**Disks and failures**
- Every change needs room on the disk for its journal, so even `shrink` fails on a full disk. Its
  journal has each page that moves or leads to one that does, which is 52 MB for the map under Speed.
- A killed command may leave a large hidden file in the store's folder, until the next saved change.
- After exit code 3, a change may be wholly saved or wholly absent, so look before you repeat a
  `sample` or a `forget --keep`.
- With very few open files allowed, the exit code can be 102.
- The first 512 bytes of `pages` are rewritten in place. So a power cut has to leave that disk sector
  old or new, and not garbled.

**Damage and backups**
- Damage to an emptied page stops `export`, `stats`, `forget`, `reorganize` and `shrink`, though every
  road is intact. It also stops a sample that reads the whole map, and `check` reports it.
- A single stale page inside the file is taken as current if its checksum is right. `check` only
  notices one that disagrees with the other pages.
- A copy by hard links, as `cp -al` makes, isn't a backup, since later changes alter it too.
- A missing journal may go unnoticed after a power cut, after an earlier version was killed, or in a
  copy that was made while a change was running.

**Earlier versions**
- Stores from the first versions (format 1) still open and recover. Their next change makes them
  format 2, which those versions can't open.
- A journal of format 1 doesn't say which pages it's for. It's used with any pages of format 1, so
  remove it yourself if you restore in some other way than the one above.
- Don't go back to an earlier version while a journal is left. If this version is killed as it recovers
  a journal of format 1, and an earlier one finishes that journal, this version then refuses the pages.

**Slow cases,** compared with the times under Speed
- An import into a store that has been used is about ten times slower than one into a new store.
- Loading a whole map by `apply` is slow. The map under Speed takes 13 s and 660 MB that way.
- A reorganization is about 40 times slower with pages of 64 KB. It's slow too where roads have
  millions of trips, and on a long chain whose trips rise at every road.
- A route through a large patch of roads of length 0 can take half a second, and so can each such
  journey in a sample.
- A sample is slow if its journeys go into a dead end of the greatest length, 4,294,967,295.
- If a map has one-way dead ends of thousands of junctions on every side, each sampled journey with
  no route may search all of it.
- The first change to a store of format 1 reads all of it, which takes about 70 ms for the map under
  Speed.

## How it works
A junction is stored with its outgoing roads, and each road names the page of its far end. So a search
only needs the *directory*, a B+ tree that gives each junction's page, for its two ends. A full page
is split where that cuts few roads. For a split or a trade, a Fiduccia-Mattheyses search proposes a
division of the junctions, and a recount judges it.

A command saves its change by one *commit*, which writes the changed pages to the journal before it
overwrites any (src/page_file.stet). The first page is the store's *label* (src/labels.stet). It has a
stamp, a 64-bit checksum of the store's history, which ties a journal to its pages. It also has a mark
that's set while a journal is copied in, which shows if that journal is missing.

A release's lines change a *draft*, which has just the junctions that they touch, and no pages
(src/drafts.stet). The pages then get only the difference (src/releases.stet).

A shrink moves the last pages into the gaps, mends the roads and directory entries that lead to them,
and cuts the file, all in one commit (src/shrinking.stet).

The heavy jobs each have a plain form, which defines the answer, and a fast one that gives the same
output and the same pages on any number of cores. These are the modules in src/:

| Job | Plain | Fast |
|-|-|-|
| Find a division | cuts | lanes, in vectors |
| Find a route | dijkstra | routes, searches and crews, a page at a time |
| Count a large sample | traffic, one journey at a time | counts, landmarks, landmark_sites and islands, by A* |
| Reorganize | pairs, plain_reorganization.tests | reorganization, trades and moves |
| Import into a new store | network, plain_loading.tests | road_lists, walks and first_import |

Each module's tests are beside it. Those that run whole commands are in src/scenes/, by subject, and
the scripts in test/ run the built program. `stet test --scripts` runs them all, and `stet prove`
checks the proofs.

## Speed
From the project's top folder, `slow/national.py tmp/national tmp/roads` times a map of a million
junctions and 2.8 million roads (180 MB). If you name several builds, it checks that they agree. These
are its times on four cores:

| | Time | Peak memory |
|-|-|-|
| `import` | 0.7 s | 130 MB |
| `sample` of 2,000 journeys, a tenth of them long | 0.45 s | 135 MB |
| `sample` of 6,626 journeys between junctions with no road in | 0.2 s | 100 MB |
| `reorganize`, which removes 58% of the sample's crossings | 0.75 s | 100 MB |
| `shrink` after that, from 181 MB to 129 MB | 0.35 s | about 20 MB |
| A short `route`, and a long one | 1.5 ms, 30 ms | under 20 MB |
| An edit | 1.3 ms | under 20 MB |
| `apply` of 100,000 lines all over the map, a fifth of each kind | 2.2 s | 350 MB |

## What's proved, checked and tested
What's *proved* holds for every input. What's *checked on every call* is tested by the program as it
runs. Apart from a checksum, such a check can only fail through a bug, and the command then stops with
exit code 101 and saves nothing. What's *only tested* has held for the cases that were tried.

In short:
- It's proved that a page reads back as it was written, and that a commit saves its journal before it
  overwrites a page. It's also proved that each trade, on the map as it was read into memory, leaves
  both of its pages fitting, saves the weighted crossings that it says, and loses or alters no junction
  or connection.
- It's checked on every call that a written page fits, that a reorganization only changes pages if a
  recount shows a saving, and that a printed route takes real roads and has their length.
- It's only tested that `route` finds a shortest route, and that a whole reorganization, from reading
  the map to saving it, leaves every shortest length as it was. It's also only tested that a change is
  whole or absent after a kill or a power cut, so that every road still leads to its junction's page.

The rest of this section says just where each proof stops. A reorganization works on an *atlas*, which
is the whole map read into memory. So does a *large* sample, which is one whose searches would
otherwise read more pages than the store has.

**Pages**
- *Proved:* a page's bytes decode to what was written, whichever command wrote them, and the readers
  that work in place find the same junctions and roads (src/format.stet). The size that decides
  whether junctions fit is the size that's written. Where a large sample rewrites a page, it changes
  nothing but the trips that it adds. A sample fails if its reading of the atlas does.
- *Checked on every call:* a page that's written fits, and one that's read has the right checksum
  and number.
- *Only tested:* turning those junctions into an atlas, or into the lists that `route` searches,
  and that reading an atlas stops at any damaged page, and names it as `check` does.

**Reorganizing**
- *Checked for each proposed trade:* it saves crossings, and both pages fit. If not, it's passed over.
- *Proved, of each trade that's made:* both pages do fit, and the weight of the roads that leave them
  falls by the amount that it says. No junction or connection is lost, doubled or altered. The trades
  start from the atlas's true junctions, sizes and weights, given at most one road each way between
  two junctions.
- *Proved, of what it saves:* every page of junctions is rewritten unless, by the atlas, it keeps
  its junctions and none of their roads leads to one that moves. A rewritten page holds just the
  junctions that it was given, with the roads, lengths, trips and sources of the old pages that
  they're copied from. Each of its roads names a page that its junction is put on, and so does each
  entry of a directory leaf that's mended. The final count of weighted crossings is the true one for
  the atlas.
- *Checked on every call,* by code that's proved to miss no such fault: each junction ends up on
  just one page, and no page is freed that still has one. Each junction that's written has the size
  and the crossings that the trades went by. The saving matches a recount of the whole map, and no
  page changes unless it's above 0.
- *Only tested:* handing the trades to the cores and collecting them, fetching the old pages, and
  finding the directory's leaves that need mending.

**Shrinking**
- *Proved:* the new numbering leaves out just the pages that were found to be emptied, and gives each
  of the rest its own number, with no gaps. A page that's moved or mended changes only in its page
  numbers, which follow the moves, so its weighted crossings stay the same. No other command asks for
  a smaller file.
- *Only tested,* on generated stores: finding the emptied pages and those that need moving or mending,
  and cutting the file at the right place. So it's only tested that no emptied page is left, and that
  `stats` prints what it did. A shrink is one commit, so all that's said under Saving holds for it.

**Releases**
- *Proved, of a `divide` or a `join` that's accepted on a draft:* it adds or removes just its own
  junction. Between any two others, it changes neither the shortest length nor whether there's a
  route. If a `divide` and then a `join` of its junction are accepted, they give back the same
  junctions, roads, lengths and trips. This assumes that the junction lists every road that leads to
  it, and that none leads to a new one. That's true of any store that passes `check`, but it's only
  tested that a release's earlier lines keep it true.
- *Only tested,* against a plain list of roads: which lines are refused, where a road is divided, the
  other three kinds of line, reading the draft from the pages and storing it in them, and the report.
  Reading the lines and placing new junctions are only tested too. A release is one commit, so all
  that's said under Saving holds for it.

**Splits by an edit, a release, or an import into a store that has been used**
- *Proved:* a split keeps every junction with the same roads, lengths and trips, and a road that led
  to one still does once it's mended. Both halves are mended and stored, and the directory is told
  of each move. Every page on which the directory finds a source of a moved junction is mended,
  which changes only its roads' page numbers.
- *Checked on every call:* both halves fit.
- *Only tested:* the edits themselves, which have to ask for a split and keep each junction's list
  of sources complete. Generated edits are compared with a plain model.

**A store's first import**
- *Proved:* a split keeps every junction, on just one of its pages, and goes by their true sizes.
  Every page that overflows is split. A written page holds just the junctions that it was given, with
  all of the roads gathered for them, and each road names a page that its junction is put on.
- *Checked on every call:* both halves of a split fit. In the end each junction is on just one page,
  and has as many roads as the splits counted.
- *Only tested:* reading the input, numbering its junctions and gathering their roads, and building
  the directory.

**The directory**
- *Proved:* in a node that's in order, a search finds the right place. Setting an entry there keeps
  a leaf in order, and keeps its other entries.
- *Only tested:* the tree as a whole, with its splits and removals, against a plain map.

**Routes**
- *Proved:* the plain search finds a route if there's one, and no route is shorter than the length
  that it gives. Commands only fall back on it, for some ties among roads of length 0, or at damage.
- *Checked on every call,* by code that's proved to miss no such fault: a route that's printed or
  counted takes real roads from its start to its end, and its length is theirs. A search of the atlas
  gives a shortest route in it, and says that there's none only if that's so.
- *Only tested:* that the usual search of `route` finds a route if there's one, and a shortest one.
  It's compared with the plain search on generated maps. A small sample uses that search too, and a
  large one may for its first journeys. Which of several equal routes is chosen, and adding up a
  sample's trips, are also only tested.

**Saving**
- *Proved:* a command makes at most one commit, and files are only changed by that, by `create` and
  by opening the store, which recovers it. A commit saves its journal before it overwrites a page,
  and syncs the pages before it removes the journal. Every page that's marked to be changed or
  rewritten goes to the commit. Dividing a saved journal into pieces for copying leaves out no page.
  That copying only overwrites or cuts pages between the calls that set and clear the label's mark.
- *Only tested:* that the journal gets the right bytes for each of those pages, that a command is
  saved whole or not at all, and that a confirmed change is never lost. So it's only tested that every
  road leads to its junction's page after a kill. Simulation tries kills, power cuts, disk failures and
  two commands at once, on small and large commits, and a script kills real runs. Generated crowds of
  commands test that a change has the store alone, and that readers can't keep it waiting forever.
  Generated histories test that a journal is used with its own pages, and refused beside any others.
  That half-changed pages are refused without their journal is tested by stopping commits and recoveries
  at each write. A script runs the commands under "Backing up and restoring", through generated histories
  with links, leftover journals, damage and failures, but no power cuts.

It's only tested that the search finds good divisions, and that the fast forms make just the pages
that the plain ones do.
