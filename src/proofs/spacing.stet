// What holds while the spare shelving is being shared, and the lemmas that keep it so.
part of spacing

// Levels

spec fn are_weights(weights: [Int], runs: [Run]) -> Bool {
  weights.size == runs.size
    and every weight in weights { weight >= 0 }
    and any weight in weights { weight > 0 }
}

// No space at this level overflows.
spec fn is_level(level: Int, runs: [Run]) -> Bool {
  level >= 0 and every run in runs { run.length + level <= Int.max_value() }
}

spec fn share_at(level: Int, weight: Int, greatest: Int) -> Int {
  claim if level >= 0 and 0 <= weight <= greatest { 0 <= result <= level }

  if greatest > 0 { level * weight / greatest } else { 0 }
}

// What `spaces_at` returns.
spec fn raised(level: Int, weights: [Int], runs: [Run], spaces: [Int]) -> [Int] {
  claim result.size == runs.size
  claim if weights.size == runs.size == spaces.size {
    every at in 0..runs.size {
      result[at]
        == max(spaces[at], runs[at].length + share_at(level, weights[at], weights.max() else 0))
    }
  }

  range_list(0, runs.size).map(
    at => max(
      spaces.get(at) else 0,
      runs[at].length + share_at(level, weights.get(at) else 0, weights.max() else 0),
    )
  )
}

proof fn next_level(level: Int, weights: [Int], runs: [Run], spaces: [Int]) {
  require level >= 0, are_weights(weights, runs), spaces.size == runs.size
  claim every at in 0..runs.size {
    0
      <= raised(level + 1, weights, runs, spaces)[at] - raised(level, weights, runs, spaces)[at]
      <= 1
  }
}

// Level 0 changes nothing, and a level that's more than the window has to spare can't fit.
proof fn lowest_and_highest(
  shelves: [Shelf],
  window: Span,
  weights: [Int],
  runs: [Run],
  spaces: [Int],
) {
  require runs.size >= 2, are_weights(weights, runs), are_enough(runs, spaces)
  require window.start >= 0, fits_in(shelves, window, runs, spaces)

  spec too_high = window.end - window.start - runs.sum(run => run.length) + 1
  claim raised(0, weights, runs, spaces) == spaces
  claim too_high > 0 and is_level(too_high, runs)
  claim not fits_in(shelves, window, runs, raised(too_high, weights, runs, spaces))

  packing.takes_its_spaces(shelves, runs, spaces, window.start)
  total_is_enough(runs, spaces, 0)
  prove every at in 0..runs.size { runs[at].length < runs.sum(run => run.length) }

  highest = raised(too_high, weights, runs, spaces)
  packing.takes_its_spaces(shelves, runs, highest, window.start)
  greatest = weights.max() else 0
  prove share_at(too_high, greatest, greatest) == too_high
}

proof fn total_is_enough(runs: [Run], spaces: [Int], at: Int) {
  require are_enough(runs, spaces)
  claim spaces.sum()
    >= runs.sum(run => run.length)
      + if 0 <= at < runs.size { spaces[at] - runs[at].length } else { 0 }

  last = runs.size - 1
  if last >= 0 { total_is_enough(runs[..last], spaces[..last], at) }
}

// Groups

spec fn group_fits(shelves: [Shelf], runs: [Run], spaces: [Int], group: Group) -> Bool {
  Group { first, end, window } = group
  first <= end <= runs.size == spaces.size
    and is_on(shelves, window)
    and fits_in(shelves, window, runs[first..end], spaces[first..end])
}

// The groups divide the runs `first..end` between them, and lie along `window` in order.
spec fn are_parts(groups: [Group], first: Int, end: Int, window: Span) -> Bool {
  if groups.size == 0 { return first == end }
  groups[0].first == first
    and groups[groups.size - 1].end == end
    and every at in 1..groups.size { groups[at - 1].end == groups[at].first }
    and every group in groups {
      first <= group.first < group.end <= end
        and window.start <= group.window.start <= group.window.end <= window.end
    }
    and every at in 0..groups.size {
      every earlier in 0..at {
        groups[earlier].end <= groups[at].first
          and groups[earlier].window.end <= groups[at].window.start
      }
    }
}

// The runs of `piece` could use nothing outside its window, without taking from the rest of
// `group`.
spec fn is_cut_from(
  shelves: [Shelf],
  runs: [Run],
  spaces: [Int],
  group: Group,
  piece: Group,
) -> Bool {
  opaque
  if not (group.first <= piece.first < piece.end <= group.end <= runs.size == spaces.size) {
    return false
  }

  start = pack_end(
    shelves,
    runs[group.first..piece.first],
    spaces[group.first..piece.first],
    group.window.start,
  )
  too_far = fill_end(shelves, runs[piece.end - 1].height, 1, piece.window.end)
  0 <= start <= piece.window.start
    and piece.window.end >= 0
    and room(shelves, runs[piece.first].height, start, piece.window.start) == 0
    and pack_end(shelves, runs[piece.end..group.end], spaces[piece.end..group.end], too_far)
      > group.window.end
}

proof fn cut(
  shelves: [Shelf],
  runs: [Run],
  spaces: [Int],
  group: Group,
  piece: Group,
  earliest: Span,
  latest: Span,
) {
  require are_enough(runs, spaces), group_fits(shelves, runs, spaces, group)
  require group.first <= piece.first < piece.end <= group.end
  require piece.window.start == earliest.start, piece.window.end == latest.end

  spec own_runs = runs[group.first..group.end]
  spec own_spaces = spaces[group.first..group.end]

  require packing.is_earliest(
    shelves,
    group.window,
    own_runs,
    own_spaces,
    piece.first - group.first,
    earliest,
  )
  require packing.is_latest(
    shelves,
    group.window,
    own_runs,
    own_spaces,
    piece.end - 1 - group.first,
    latest,
  )

  claim is_cut_from(shelves, runs, spaces, group, piece)
  claim group.window.start <= piece.window.start <= piece.window.end <= group.window.end

  stays_inside(shelves, runs, spaces, spaces, group, piece)
}

proof fn joined(
  shelves: [Shelf],
  runs: [Run],
  spaces: [Int],
  first: Int,
  middle: Int,
  end: Int,
  start: Int,
) {
  require 0 <= first <= middle <= end <= runs.size == spaces.size
  claim pack_end(shelves, runs[first..end], spaces[first..end], start) == pack_end(
    shelves,
    runs[middle..end],
    spaces[middle..end],
    pack_end(shelves, runs[first..middle], spaces[first..middle], start),
  )
}

// Any spaces that fit the group, and take nothing from its runs, fit the piece's window too.
proof fn stays_inside(
  shelves: [Shelf],
  runs: [Run],
  spaces: [Int],
  other: [Int],
  group: Group,
  piece: Group,
) {
  require are_enough(runs, spaces), is_cut_from(shelves, runs, spaces, group, piece)
  require group_fits(shelves, runs, other, group),
    every at in group.first..group.end { spaces[at] <= other[at] }
  claim fits_in(shelves, piece.window, runs[piece.first..piece.end], other[piece.first..piece.end])

  Group { first, end, window } = piece
  joined(shelves, runs, other, group.first, end, group.end, group.window.start)
  joined(shelves, runs, other, group.first, first, end, group.window.start)
  start = pack_end(shelves, runs[group.first..first], other[group.first..first], group.window.start)
  packing.ends_later(
    shelves,
    runs[group.first..first],
    spaces[group.first..first],
    other[group.first..first],
    group.window.start,
    group.window.start,
  )
  packing.ends_later(
    shelves,
    runs[first..end],
    other[first..end],
    other[first..end],
    window.start,
    start,
  )

  finish = pack_end(shelves, runs[first..end], other[first..end], start)
  too_far = fill_end(shelves, runs[end - 1].height, 1, window.end)
  if finish >= too_far {
    packing.ends_later(
      shelves,
      runs[end..group.end],
      spaces[end..group.end],
      other[end..group.end],
      too_far,
      finish,
    )
  }
}

// Why the sharing ends

// Where the run `at` would end with a millimeter more, if those before it were packed tight.
spec fn end_with_more(shelves: [Shelf], window: Span, runs: [Run], spaces: [Int], at: Int) -> Int {
  if not (0 <= at < runs.size == spaces.size) { return 0 }
  fill_end(
    shelves,
    runs[at].height,
    spaces[at] + 1,
    pack_end(shelves, runs[..at], spaces[..at], window.start),
  )
}

spec fn is_hemmed_in(shelves: [Shelf], window: Span, runs: [Run], spaces: [Int], at: Int) -> Bool {
  opaque
  0 <= at < runs.size == spaces.size
    and pack_end(
      shelves,
      runs[at + 1..],
      spaces[at + 1..],
      end_with_more(shelves, window, runs, spaces, at),
    ) > window.end
}

spec fn is_any_hemmed_in(shelves: [Shelf], window: Span, runs: [Run], spaces: [Int]) -> Bool {
  any at in 0..runs.size { is_hemmed_in(shelves, window, runs, spaces, at) }
}

proof fn was_refused(
  shelves: [Shelf],
  window: Span,
  runs: [Run],
  reached: [Int],
  spaces: [Int],
  at: Int,
  latest: Span,
) {
  require window.start >= 0, are_enough(runs, reached), spaces.size == runs.size
  require every run in 0..runs.size { reached[run] <= spaces[run] }
  require packing.is_latest(shelves, window, runs, reached, at, latest)
  require end_with_more(shelves, window, runs, spaces, at) > latest.end
  claim is_any_hemmed_in(shelves, window, runs, spaces)

  too_far = fill_end(shelves, runs[at].height, 1, latest.end)
  finish = end_with_more(shelves, window, runs, spaces, at)
  packing.ends_later(shelves, runs[at + 1..], reached[at + 1..], spaces[at + 1..], too_far, finish)
}

// A run that's hemmed in can lie in only one place, so it can't overlap a neighbor.
proof fn stands_apart(
  shelves: [Shelf],
  window: Span,
  runs: [Run],
  spaces: [Int],
  earliest: [Span],
  latest: [Span],
) {
  require window.start >= 0, are_enough(runs, spaces), earliest.size == runs.size == latest.size
  require every at, span in earliest {
    packing.is_earliest(shelves, window, runs, spaces, at, span)
  }

  require every at, span in latest { packing.is_latest(shelves, window, runs, spaces, at, span) }
  claim if runs.size >= 2 and is_any_hemmed_in(shelves, window, runs, spaces) {
    any at in 1..runs.size { latest[at - 1].end <= earliest[at].start }
  }

  if runs.size >= 2
      and range_list(0, runs.size)
          .first_where(run => is_hemmed_in(shelves, window, runs, spaces, run))
        is some(at) {
    finish = end_with_more(shelves, window, runs, spaces, at)
    prove packing.is_latest(shelves, window, runs, spaces, at, latest[at])
    packing.rest_ends_later(shelves, runs, spaces, at + 1, finish, latest[at].end)
    prove latest[at].end <= earliest[at].end and latest[at].start <= earliest[at].start
    if at == 0 {} else {
      packing.rest_ends_later(shelves, runs, spaces, at, latest[at].start + 1, latest[at - 1].end)
    }
  }
}

// The whole sharing

// The groups have the first runs, and the rest are settled in the shelving beyond their windows.
spec fn is_underway(shelves: [Shelf], runs: [Run], spaces: [Int], groups: [Group]) -> Bool {
  opaque

  claim if result and groups.size == 0 { are_enough(runs, spaces) and fits(shelves, runs, spaces) }

  settled = groups.last()?.end else 0
  limit = groups.last()?.window.end else 0
  are_enough(runs, spaces)
    and settled <= runs.size
    and are_parts(groups, 0, settled, Span { start: 0, end: limit })
    and every group in groups { group_fits(shelves, runs, spaces, group) }
    and pack_end(shelves, runs[settled..], spaces[settled..], limit) <= shelving(shelves)
}

proof fn at_the_start(shelves: [Shelf], runs: [Run], spaces: [Int], whole: Group, groups: [Group]) {
  require spaces == lengths(runs), fits(shelves, runs, spaces)
  require whole.first == 0,
    whole.end == runs.size,
    whole.window.start == 0,
    whole.window.end == shelving(shelves)
  require are_parts(groups, 0, runs.size, whole.window)
  require every piece in groups { is_cut_from(shelves, runs, spaces, whole, piece) }
  claim is_underway(shelves, runs, spaces, groups)

  prove every piece in groups { group_fits(shelves, runs, spaces, piece) } by {
    stays_inside(shelves, runs, spaces, spaces, whole, piece)
  }
}

proof fn next_group(shelves: [Shelf], runs: [Run], spaces: [Int], waiting: [Group], group: Group) {
  require is_underway(shelves, runs, spaces, waiting + [group])
  claim are_enough(runs, spaces)
    and group.first < group.end
    and group_fits(shelves, runs, spaces, group)
  claim are_parts(waiting, 0, group.first, Span { start: 0, end: group.window.start })
  claim every earlier in waiting { group_fits(shelves, runs, spaces, earlier) }
  claim pack_end(shelves, runs[group.end..], spaces[group.end..], group.window.end)
    <= shelving(shelves)
}

// Only the group's runs have changed, and none has lost anything.
spec fn has_grown(before: [Int], spaces: [Int], group: Group) -> Bool {
  spaces.size == before.size and every at in 0..spaces.size {
    if group.first <= at < group.end { spaces[at] >= before[at] } else { spaces[at] == before[at] }
  }
}

proof fn after_settling(
  shelves: [Shelf],
  runs: [Run],
  before: [Int],
  spaces: [Int],
  waiting: [Group],
  group: Group,
) {
  require is_underway(shelves, runs, before, waiting + [group]), group.end == group.first + 1
  require group.first < runs.size == before.size
  require spaces == before.with_item_at(
    group.first,
    room(shelves, runs[group.first].height, group.window.start, group.window.end),
  )
  claim is_underway(shelves, runs, spaces, waiting)

  Group { first, end, window } = group
  next_group(shelves, runs, before, waiting, group)

  limit = waiting.last()?.window.end else 0
  packing.first_of(shelves, runs, spaces, first, limit)
  finish = fill_end(shelves, runs[first].height, spaces[first], limit)
  packing.rest_ends_later(shelves, runs, spaces, end, finish, window.end)
}

proof fn after_leaving(
  shelves: [Shelf],
  runs: [Run],
  spaces: [Int],
  waiting: [Group],
  group: Group,
) {
  require is_underway(shelves, runs, spaces, waiting + [group])
  claim is_underway(shelves, runs, spaces, waiting)

  Group { first, end, window } = group

  limit = waiting.last()?.window.end else 0
  joined(shelves, runs, spaces, first, end, runs.size, window.start)
  finish = pack_end(shelves, runs[first..end], spaces[first..end], window.start)
  packing.rest_ends_later(shelves, runs, spaces, end, finish, window.end)
  packing.rest_ends_later(shelves, runs, spaces, first, limit, window.start)
}

proof fn after_splitting(
  shelves: [Shelf],
  runs: [Run],
  before: [Int],
  spaces: [Int],
  waiting: [Group],
  group: Group,
  parts: [Group],
) {
  require is_underway(shelves, runs, before, waiting + [group]), has_grown(before, spaces, group)
  require group_fits(shelves, runs, spaces, group),
    are_parts(parts, group.first, group.end, group.window)
  require every piece in parts { is_cut_from(shelves, runs, spaces, group, piece) }
  claim is_underway(shelves, runs, spaces, waiting + parts)

  prove every piece in parts { group_fits(shelves, runs, spaces, piece) } by {
    stays_inside(shelves, runs, spaces, spaces, group, piece)
  }

  limit = parts[parts.size - 1].window.end
  packing.rest_ends_later(shelves, runs, spaces, group.end, limit, group.window.end)
}
