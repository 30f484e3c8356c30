// Finishes a long search on several cores. Each takes a share of the pages, and posts the arrivals
// at other pages to their owners. The distances don't depend on the order in which that happens.
import cores
import tasks
import ./junctions { Stop }
import ./pool { Pool }
import ./searches { Arrival, Search, share_of, unreached }
import ./sheets { SheetReader }

// A core that ran further ahead would mostly find distances that the others then improve.
const most_lead = 3

// A round takes the nearest of the pages that are waiting: one in this many.
const round_fraction = 8

const posted = tasks.Notify.new()

locked port Post = PostOffice { take_share, return_share, send, receive }

// `is_busy` says that the core has pages to search, apart from those in its mail.
data Member { share: Search?, mail: List<Arrival> = [], is_busy: Bool = true, rounds: Int = 0 }

// `best` is the length of the shortest route so far.
type PostOffice { members: List<Member>, best: Int = unreached }

type Delivery = mail(arrivals: List<Arrival>, best: Int) | finished

fn Member.has_work(self) -> Bool { @is_busy or not @mail.is_empty() }

fn PostOffice.take_share(edit self, core: Int) -> Search {
  @members[core].share.take() else panic("the share is in use")
}

fn PostOffice.return_share(edit self, core: Int, take share: Search) {
  @members[core].share = share
}

fn PostOffice.send(edit self, core: Int, outgoing: [List<Arrival>], is_busy: Bool, best: Int) {
  rounds = @members[core].rounds
  for to, arrivals in outgoing {
    edit member = @members[to]
    if not member.has_work() { member.rounds = max(member.rounds, rounds) }
    member.mail.extend(arrivals)
  }

  @members[core].rounds += 1
  @members[core].is_busy = is_busy
  @best = min(@best, best)
  posted.wake_all()
}

// Returns none if the core has to wait.
fn PostOffice.receive(edit self, core: Int) -> Delivery? {
  if not @members.any(member => member.has_work()) { return :finished }

  rounds = @members[core].rounds
  if not @members[core].has_work() { return none }
  if @members.any(member => member.has_work() and member.rounds + most_lead < rounds) {
    return none
  }

  @members[core].is_busy = true
  :mail(@members[core].mail.take(), @best)
}

// Goes on until the distance to `end` is final, and returns the search in `count` shares.
pub fn finish(take search: Search, pages: Pool, end: Stop, best: Int, count: Int) -> List<Search> {
  var members = List<Member>()
  for share in take search.into_shares(count) { members.push(Member { share }) }
  with Post = PostOffice { members, best } {
    cores.each(count, core => work(core, count, pages, end))
    if Post.receive(0) is not :finished { panic("a search was canceled") }
    List.filled_by(count, core => Post.take_share(core))
  }
}

fn work(core: Int, count: Int, pages: Pool, end: Stop) {
  var search = Post.take_share(core), reader = SheetReader.new(pages.page_size())
  var sent = List<Arrival>(), outgoing = List.filled(count, List<Arrival>())
  while next_delivery(core) is :mail(arrivals, known) {
    var best = known
    for arrival in arrivals { search.deliver(arrival) }
    for _ in 0..search.waiting.ceil_div(round_fraction) {
      if not search.has_turn_within(best) { break }

      searched = search.take_turn(edit sent, page => reader.read(pages, page))
      if searched == end.page {
        best = min(best, search.distance_to(end, page => reader.read(pages, page)))
      }

      for arrival in sent {
        owner = share_of(arrival.page, count)
        if owner == core { search.deliver(arrival) } else { outgoing[owner].push(arrival) }
      }

      sent.clear()
    }

    Post.send(core, outgoing, search.has_turn_within(best), best)
    for edit list in outgoing { list.clear() }
  }

  Post.return_share(core, search)
}

// A core is only canceled when another has failed, and then the whole search fails.
fn next_delivery(core: Int) -> Delivery {
  match take posted.wait_for_item(() => Post.receive(core)) {
    :ok(delivery) => delivery
    else => :finished
  }
}
