// Why a Finder's routes are shortest. Nothing here relies on the order of its queue: when a search
// stops, a check shows that no step that's still waiting could have led to a shorter route.
part of landmarks

// A junction's step is its own, and no step is longer than the one that stands for none.
spec fn are_linked(step_to: [u32], steps: [Step]) -> Bool {
  steps.size > 0
    and steps[0].distance == searches.unreached
    and (every step in steps { step.distance <= searches.unreached })
    and every junction, at in step_to {
      at == 0 or (at < steps.size and steps[at].junction == junction)
    }
}

spec fn distance_to(step_to: [u32], steps: [Step], junction: u32) -> Int {
  steps.get(step_to.get(junction) else 0)?.distance else searches.unreached
}

// None of these roads from a junction at this distance would bring its far end nearer.
spec fn are_tried(step_to: [u32], steps: [Step], arcs: [Arc], distance: Int) -> Bool {
  every arc in arcs { distance_to(step_to, steps, arc.to) <= distance + arc.amount }
}

// Each step that's marked as followed really has been, except perhaps the `current` one.
spec fn are_followed(step_to: [u32], steps: [Step], map: Atlas, current: Int) -> Bool {
  every at, step in steps {
    if step.is_followed and at != current {
      are_tried(step_to, steps, map.arcs_of(step.junction), step.distance)
    }
  }
}

// A step that's replaced by a shorter one is no longer marked as followed.
spec fn is_as_followed(before: Step, after: Step) -> Bool {
  not after.is_followed or (after.junction == before.junction and after.distance == before.distance)
}

spec fn Finder.distance(self, junction: u32) -> Int { distance_to(@step_to, @steps, junction) }

spec fn Finder.has_searched(self, map: Atlas, start: u32) -> Bool {
  @distance(start) <= 0 and are_followed(@step_to, @steps, map, -1)
}

// Far above any real distance, and so far below `unreached` that no road spans the gap.
const distance_limit = searches.unreached / 2

spec fn Finder.is_done_with(self, landmarks: Landmarks, end: u32, step: Step) -> Bool {
  step.distance < distance_limit
    and (step.is_followed
      or landmarks.rule_out(step.junction, end)
      or step.distance + landmarks.bound(step.junction, end) >= @distance(end))
}

spec fn Finder.is_done(self, landmarks: Landmarks, end: u32) -> Bool {
  every at in @step_to { at == 0 or @is_done_with(landmarks, end, @steps[at]) }
}

simd fn Finder.check_done(self, landmarks: Landmarks, end: u32) -> Bool {
  claim if result { @is_done(landmarks, end) }

  (length, end_row) = (@steps[@step_to[end]].distance, copy landmarks.rows[end])
  for at in 1..@steps.size {
    invariant every each in @step_to {
      each == 0 or each >= at or @is_done_with(landmarks, end, @steps[each])
    }

    step = @steps[at]
    if step.distance >= distance_limit { return false }
    if step.is_followed or @step_to[step.junction] != at { continue }
    if not could_lead_to(landmarks.rows[step.junction], end_row) { continue }
    if step.distance + still_to_go(landmarks.rows[step.junction], end_row) < length { return false }
  }

  true
}

// Along any trail, each junction has been reached as soon as the trail reaches it, until one is
// still waiting. That one can't have been ruled out, and the rest of the trail is at least as long
// as its bound.
proof fn no_trail_is_shorter(
  finder: Finder,
  map: Atlas,
  landmarks: Landmarks,
  trail: [Arc],
  start: u32,
  end: u32,
) {
  require landmarks.suit(map), landmarks.cover(start), is_trail(map, trail, start, end)
  require are_followed(finder.step_to, finder.steps, map, -1), finder.is_done(landmarks, end)
  require finder.distance(start) < searches.unreached
  decreases trail.size
  claim finder.distance(end) <= finder.distance(start) + length_of(trail)
  claim finder.distance(end) < searches.unreached

  bounds_are_true(landmarks, map, trail, start, end)
  if trail.size > 0 and finder.steps[finder.step_to[start]].is_followed {
    no_trail_is_shorter(finder, map, landmarks, trail[1..], trail[0].to, end)
  }
}
