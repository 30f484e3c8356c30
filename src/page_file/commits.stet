// Saves a change as a journal, and then has it copied in just as a recovery would.
part of page_file

// The change is safe either way. If it's left in the journal, the next writer finishes it.
pub type Commit = finished | left_in_journal(reason: Text)

// Replaces or adds the pages with these numbers, all or none. `payloads_of` is given the numbers in
// batches, on several cores, and passes on each one's payload. It may read the old pages. With
// `cut_to`, the same change drops the old pages from that number on.
pub fn PageFile.commit<E: Copy>(
  self,
  numbers: [PageNumber],
  payloads_of: concurrent fn([PageNumber]) -> List<List<u8>> fails E,
  cut_to: PageNumber? = none,
) -> Commit {
  // Only a page's image changes the stamp.
  require cut_to is none or not numbers.is_empty()

  // No page is overwritten until the journal has been saved.
  claim before PageFile.replay_journal(_) { file_changes.save_by_writer(durable: true) returned _ }
  claim never uses files except [
    files.read,
    file_changes.save_by_writer,
    file_changes.Writer.add,
    file_changes.Writer.rewrite,
    PageFile.replay_journal,
  ]

  if numbers.is_empty() { return :finished }

  page_size = @page_size
  before = @stamp()
  kept_size = if cut_to is some(count) { Int(count) * page_size } else { @size() }
  file_changes.save_by_writer("{@folder}/journal", (edit journal) => {
    journal.add(journals.opening_bytes(numbers.size))
    (writer, after) = cores.fold(
      numbers.chunks(page_images.pages_in_batch(page_size)).list(),
      :in_order,
      (journal.take(), before),
      batch => page_images.images_of(batch, payloads_of(batch), page_size),
      (edit so_far, take images) => {
        so_far.0.add(images)
        so_far.1 = crc.crc64(so_far.1, images)
      },
    )

    journal = writer
    journal.rewrite(0, Head { before, after, kept_size: u64(kept_size) }.image())
  })

  @replay_journal() catch io.Error(e) { return :left_in_journal("{e}") }
  :finished
}
