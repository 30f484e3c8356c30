// Scenes in which two commands run at once.
import server/scenarios { check_concurrent }
import /src/main { with_machine }
import ./stores { state_reads, with_busy_store }

table Concurrent | arguments: Str {
  reorganize     | "map reorganize"
  import         | "map import branch"
  sample         | "map sample journeys"
  route          | "map route 0 23"
}

test "two commands at once act as if one ran after the other" with scenarios {
  set_time_limit(120s)
  (first, second) = (each(Concurrent.all), each(Concurrent.all))
  with_busy_store(() => check_concurrent(first.arguments, second.arguments, reads: state_reads))
}

test "only one of two commands at once creates the store" with scenarios {
  with_machine(() => {
    check_concurrent("map create", "map create --page-size 512", reads: ["map stats"])
  })
}
