// Copies a saved journal into its pages, at the end of a commit or after a crash.
part of page_file

// Fails unless the journal is for these pages, and is whole.
fn PageFile.open_journal(self) -> Journal {
  file = io.open("{@folder}/journal")
  format = Format.read(file, @page_size)
  belongs = match format {
    // The versions that saved these can't open pages that have a stamp.
    :format_1 => Label.read(@file).stamp is none
    :format_2(head) => [head.before, head.during(), head.after].has(@stamp())
  }

  if not belongs { fail FolderProblem.foreign_journal }

  Journal.read(file, format, @page_size)
}

spec fn is_marked_unfinished() -> Bool {
  PageFile.write_label(is_unfinished: true) returned _
    and PageFile.write_label(is_unfinished: false) never called
}

// Copies the journal into the pages. It does no harm to repeat this, or to stop partway.
fn PageFile.replay_journal(self) {
  // The journal is durable before any page is overwritten, and stays until the pages are durable.
  claim before io.File.write_at(_, _, _) { io.sync_parent returned _ and not io.remove called }
  claim before io.File.resize(_, _) { io.sync_parent returned _ and not io.remove called }
  claim before io.remove(_, _) {
    io.File.sync returned _
      and after io.File.write_at(_, _, _) returned _ { io.File.sync returned _ }
  }

  // The other pages only change while the label says that a change is unfinished.
  claim before io.File.write_at(_, offset, _) { offset == 0 or is_marked_unfinished() }
  claim before io.File.resize(_, _) { is_marked_unfinished() }

  journal = @open_journal()

  // Whoever saved the journal may have been killed before its name reached the disk.
  io.sync_parent("{@folder}/journal")

  match journal.format {
    :format_1 => @copy_format_1(journal)
    :format_2(head) => @copy_format_2(journal, head)
  }

  @file.sync()
  io.remove("{@folder}/journal")
}

// The pages stay in format 1, with no stamp.
fn PageFile.copy_format_1(self, journal: Journal) {
  @write_label(none, is_unfinished: true)
  @copy_images(journal)
  @write_label(none, is_unfinished: false)
}

fn PageFile.copy_format_2(self, journal: Journal, head: Head) {
  old_stamp = Label.read(@file).stamp
  @write_label(head.during(), is_unfinished: true)

  // Pages with no stamp couldn't be known again if a power cut kept a page and lost the stamp.
  if old_stamp != head.before { @file.sync() }

  // This drops the pages that the commit cuts off. It also drops any that an earlier try added,
  // since writing over them won't save them if their sync failed.
  if @file.size() > head.kept_size { @file.resize(Int(head.kept_size)) }

  @copy_images(journal)
  @write_label(head.after, is_unfinished: false)
}

// Only the label's first sector ever changes, so a power cut leaves the old label or the new.
fn PageFile.write_label(self, stamp: Stamp?, is_unfinished: Bool) {
  image = Label { page_size: @page_size, stamp, is_unfinished }.image()
  @file.write_at(0, image[..sector_bytes])
}

// Writes to one file don't overlap, so the other cores only read ahead.
fn PageFile.copy_images(self, journal: Journal) {
  _ = cores.fold(
    page_images.batches(journal.numbers.size, @page_size),
    :in_order,
    (),
    batch => (runs_in(journal.numbers[batch.first..batch.end]), journal.images(batch)),
    (edit _, take piece) => for Run { at, first, count } in piece.0 {
      @file.write_at(Int(first) * @page_size, piece.1[at * @page_size..(at + count) * @page_size])
    },
  )
}

// Pages that follow one another in the file, and start at position `at` of a list.
data Run { at: Size, first: PageNumber, count: Size }

// The runs follow one another through the list, and put each image on the page of its own number.
spec fn are_runs_of(runs: [Run], numbers: [PageNumber]) -> Bool {
  end_of(runs.last()) == numbers.size and every k, run in runs {
    run.at == end_of(runs.get(k - 1))
      and run.at + run.count <= numbers.size
      and every at in run.at..run.at + run.count { numbers[at] == run.first + at - run.at }
  }
}

spec fn end_of(last: Run?) -> Int {
  if last is some(run) { run.at + run.count } else { 0 }
}

fn runs_in(numbers: [PageNumber]) -> List<Run> {
  claim are_runs_of(result, numbers)

  var runs = List<Run>()
  for at, number in numbers {
    if edit runs.last() is some(run) and Int(run.first) + run.count == number {
      run.count += 1
    } else {
      runs.push(Run { at, first: number, count: 1 })
    }
  }

  runs
}
