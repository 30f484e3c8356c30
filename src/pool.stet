// The pages that one command has read or changed. Nothing reaches the disk until `commit`, so a
// command that fails halfway leaves no trace.
import io
import ./junctions { Junction, PageNumber }
import ./layout { Content, Header, Node }
import ./page_file { Access, Commit, PageFile }
import ./page_images { Batch, Damage, PageSize, damage }

const header_page: PageNumber = 1
pub const directory_root: PageNumber = 2

pub type Pool {
  file: PageFile,
  pub readonly header: Header,
  cache: Map<PageNumber, Content> = Map(),
  changed: Set<PageNumber> = Set(),
  is_cut: Bool = false,
}

// The next commit saves these junctions on this page, unless they're changed again.
pub spec fn Pool.to_save(self, number: PageNumber) -> List<Junction>? {
  if @changed.has(number) and @cache.get(number) is some(:junctions(list)) { list } else { none }
}

pub fn create(folder: Path, page_size: PageSize) {
  header = Header { page_count: directory_root + 1, first_free: 0 }
  pages: List<Content> = [:header(header), :directory(Node { level: 0 })]
  page_file.create(folder, page_size, pages.map(content => layout.encode(content)))
}

pub fn open(folder: Path, access: Access) -> Pool {
  file = page_file.open(folder, access)
  :header(header) = fetch(file, header_page) else fail damage(header_page, "isn't the header")
  Pool { file, header }
}

fn fetch(file: PageFile, number: PageNumber) -> Content { decode(number, file.read(number)) }

pub fn decode(number: PageNumber, payload: [u8]) -> Content {
  layout.decode(payload) else fail damage(number, "can't be decoded")
}

// A change to too many pages to hold in memory, whose bytes are made as they're saved.
pub trait Rewrite {
  // In order.
  numbers(self) -> List<PageNumber>

  // Returns the payloads of some of those pages. `pages` doesn't have the rewrite in it.
  payloads(self, pages: Pool, numbers: [PageNumber]) -> List<List<u8>> fails io.Error | Damage
}

// For a change that's all in the pool.
pub data NoRewrite {}

pub NoRewrite is Rewrite {
  fn numbers(self) -> List<PageNumber> { [] }
  fn payloads(self, _pages: Pool, _numbers: [PageNumber]) -> List<List<u8>> { [] }
}

// Saves the pool's changes, and the rewrite on top of them.
pub fn Pool.commit(take self, rewrite: any Rewrite = NoRewrite {}) -> Commit {
  // No changed page is left out.
  claim before PageFile.commit(_, numbers, _, _) {
    every number in old @changed { numbers.has(number) }
  }

  // Nor is any page of the rewrite.
  claim before PageFile.commit(_, numbers, _, _) {
    if rewrite.numbers() returns wanted {
      every number in wanted { numbers.has(number) }
    }
  }

  rewritten = rewrite.numbers()
  own = @changed.keys().filter(number => not is_among(number, rewritten)).sorted()
  cut_to: PageNumber? = if @is_cut { @header.page_count } else { none }
  @file.commit(own + rewritten, batch => {
    split = batch.partition_point(number => is_among(number, own))
    var payloads = batch[..split].map(number => {
      layout.encode(if number == header_page { :header(@header) } else { @cache[number] })
    })

    payloads.append(rewrite.payloads(self, batch[split..]))
    payloads
  }, cut_to)
}

fn is_among(number: PageNumber, sorted: [PageNumber]) -> Bool {
  sorted.get(sorted.partition_point(each => each < number)) == number
}

pub fn Pool.page_size(self) -> PageSize { @file.page_size }

// The size of the file of pages, without the pool's changes.
pub fn Pool.file_bytes(self) -> Int { @file.size() }

// The bytes that a page has for its junctions or entries.
pub fn Pool.capacity(self) -> Size { @file.payload_bytes() - layout.prefix_bytes }

// Reads a page as bytes, with any change so far, and doesn't keep it.
pub fn Pool.read_image(self, number: PageNumber, edit image: [u8]) {
  if @changed.has(number) and @cache.get(number) is some(content) {
    payload = layout.encode(content)
    image.fill(0)
    page_images.payload_in(edit image)[..payload.size].copy_from(payload)
  } else {
    @file.read_image(number, edit image)
  }
}

// Like `read_image`, for a caller that keeps the bytes. They may lack their padding.
pub fn Pool.read_payload(self, number: PageNumber) -> List<u8> {
  if @changed.has(number) and @cache.get(number) is some(content) {
    layout.encode(content)
  } else {
    @file.read(number)
  }
}

// All of the pages, in batches for `each_payload`.
pub fn Pool.batches(self) -> List<Batch> { page_images.batches(@header.page_count, @page_size()) }

// Like `read_image`, for the pages in a batch.
pub fn Pool.each_payload<E>(self, batch: Batch, visit: fn(PageNumber, [u8]) fails E) {
  if @changed.is_empty() { return @file.each_payload(batch, visit) }

  var image = List.filled(@page_size(), u8(0))
  for number in u32(batch.first)..u32(batch.end) {
    @read_image(number, edit image)
    visit(number, page_images.payload_in(image))
  }
}

fn Pool.load(edit self, number: PageNumber) -> edit Content fails io.Error | Damage {
  position = @cache.position(number) else {
    @cache[number] = fetch(@file, number)
    @cache.size - 1
  }

  @cache.value_at(position)
}

// Pages are lent to a closure for reading, so that no change can escape the next commit.
pub fn Pool.read_junctions<T: Owned>(
  edit self,
  number: PageNumber,
  look: fn([Junction]) -> T,
) -> T {
  :junctions(list) = @load(number) else fail damage(number, "should hold junctions")
  look(list)
}

pub fn Pool.read_node<T: Owned>(edit self, number: PageNumber, look: fn(Node) -> T) -> T {
  :directory(node) = @load(number) else fail damage(number, "should be part of the directory")
  look(node)
}

pub fn Pool.edit_junctions(edit self, number: PageNumber) -> edit List<Junction>
    fails io.Error | Damage {
  @changed.add(number)
  if edit @load(number) is :junctions(list) { return list }
  fail damage(number, "should hold junctions")
}

pub fn Pool.edit_node(edit self, number: PageNumber) -> edit Node fails io.Error | Damage {
  @changed.add(number)
  if edit @load(number) is :directory(node) { return node }
  fail damage(number, "should be part of the directory")
}

// Returns a page, without keeping it.
pub fn Pool.peek(self, number: PageNumber) -> Content {
  if @cache.get(number) is some(content) { content } else { fetch(@file, number) }
}

// Visits every page after the header, without keeping those that aren't in the pool already.
pub fn Pool.each_page<E>(self, visit: fn(PageNumber, Content) fails E) {
  if not @changed.is_empty() {
    for number in header_page + 1..@header.page_count { visit(number, @peek(number)) }
    return
  }

  for batch in @batches() {
    @file.each_payload(batch, (number, payload) => if number > header_page {
      visit(number, decode(number, payload))
    })
  }
}

// Stores the content on a free page, or else on a new one.
pub fn Pool.allocate(edit self, take content: Content) -> PageNumber {
  var number = @header.first_free
  if number == 0 {
    number = @header.page_count
    @header.page_count += 1
  } else {
    :free(next) = @load(number) else fail damage(number, "is in use, but listed as free")
    @header.first_free = next
  }

  @changed.add(header_page)
  @put(number, content)
  number
}

// Adds pages at the end, which the caller has to write.
pub fn Pool.grow_to(edit self, page_count: PageNumber) {
  require page_count >= @header.page_count

  @header.page_count = page_count
  @changed.add(header_page)
}

// Drops the pages from this number on. The caller has to fill every free page that's left.
pub fn Pool.cut_to(edit self, page_count: PageNumber) {
  require page_count <= @header.page_count

  @header = Header { page_count, first_free: 0 }
  @changed.add(header_page)
  @is_cut = true
}

pub fn Pool.free(edit self, number: PageNumber) {
  next = @add_to_free_list(number)
  @put(number, :free(next))
}

// Returns the next free page, which the caller has to write in this one.
pub fn Pool.add_to_free_list(edit self, number: PageNumber) -> PageNumber {
  @changed.add(header_page)
  replace(edit @header.first_free, number)
}

pub fn Pool.put(edit self, number: PageNumber, take content: Content) {
  @cache[number] = content
  @changed.add(number)
}
