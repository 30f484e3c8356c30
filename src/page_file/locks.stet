// How commands take turns. Any number of readers may have a store open, or else one writer.
part of page_file

// The folder's lock keeps commands apart, but readers that overlap could hold it forever. So the
// lock on `pages` serves as a gate, which a writer keeps shut while it waits for the folder.
fn wait_for_turn(folder: Path, access: Access) -> io.Lock {
  gate = open_pages(folder, access)
  gate.lock(shared: access is :reading)
  lock = io.lock("{folder}/", shared: access is :reading)
  gate.unlock()
  lock
}
