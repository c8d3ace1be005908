// Shares the spare shelving among the runs.
//
// Every run's room rises at the pace of its growth, so all have the same years of room. When some
// run is hemmed in, by low shelves or by the end of the stacks, it stops and the rest go on. So the
// run that will fill up first lasts as long as it can, and then the next, and so on.
part proofs/spacing, proofs/fairness

import ./library { NonNegative, Positive, Run, Shelf }
import ./packing { are_enough, fill_end, fits, fits_in, is_on, pack_early, pack_end, pack_late }
import ./track { Span, Track, room, shelving }

// `short` of this run is left without a shelf, even with everything before it packed tight.
pub data DoesNotFit { run: Run, short: Int }

// The runs `first..end`, which compete for `window` with each other and with no other run.
type Group { first: Size, end: Size, window: Span }

// Returns how much shelving each run gets, for its books and its room together.
pub fn allot(shelves: [Shelf], runs: [Run]) -> List<Int> {
  proved require shelving(shelves) <= Int.max_value()
  claim succeeds == fits(shelves, runs, lengths(runs))
  claim if succeeds { are_enough(runs, result) and fits(shelves, runs, result) }
  claim if succeeds { is_fair(shelves, runs, result) }
  claim never panics
  claim terminates

  line = Track(shelves)
  check_fits(line, runs)

  var spaces = runs.map(run => Int(run.length))
  whole = Group { first: 0, end: runs.size, window: line.whole }
  var groups = split(line, whole, runs, spaces)
  proof at_the_start(shelves, runs, spaces, whole, groups)
  proof fair_at_the_start(shelves, runs, spaces, whole, groups)
  while groups.pop() is some(group) {
    invariant is_underway(shelves, runs, spaces, groups)
    invariant is_fair_so_far(shelves, runs, spaces, groups)
    decreases (groups.last()?.end else 0, runs.size - (groups.last()?.first else 0))

    spec before = spaces
    proof next_group(shelves, runs, spaces, groups, group)
    Group { first, end, window } = group
    if end - first == 1 {
      spaces[first] = line.capacity(window, runs[first].height)
      proof after_settling(shelves, runs, before, spaces, groups, group)
      proof fair_after_settling(shelves, runs, before, spaces, groups, group)
    } else {
      prove is_balanced(runs[first..end], spaces[first..end])
      grow(line, window, runs[first..end], edit spaces[first..end])
      parts = split(line, group, runs, spaces)
      proof after_splitting(shelves, runs, before, spaces, groups, group, parts)
      proof fair_after_splitting(shelves, runs, before, spaces, groups, group, parts)
      groups.append(parts)
    }
  }

  spaces
}

// Each run has a length of room that it needs, which can be added to its books without overflow.
pub spec fn are_needs(runs: [Run], needs: [NonNegative]) -> Bool {
  needs.size == runs.size and every at, run in runs { run.length + needs[at] <= Int.max_value() }
}

// Returns whether `allot` would succeed, and give each run at least the room that it needs. It
// takes the same steps, but only until it can tell, since no run ever gives back what it has.
pub fn would_meet(shelves: [Shelf], runs: [Run], needs: [NonNegative]) -> Bool {
  proved require shelving(shelves) <= Int.max_value() and are_needs(runs, needs)
  claim never panics
  claim terminates

  line = Track(shelves)
  least_spaces = List.filled_by(runs.size, at => runs[at].length + needs[at])
  if pack_early(line, line.whole, runs, least_spaces) is none { return false }

  var spaces = runs.map(run => Int(run.length))
  proof packing.ends_later(shelves, runs, spaces, least_spaces, 0, 0)
  whole = Group { first: 0, end: runs.size, window: line.whole }
  var groups = split(line, whole, runs, spaces)
  proof at_the_start(shelves, runs, spaces, whole, groups)
  while groups.pop() is some(group) {
    invariant is_underway(shelves, runs, spaces, groups)
    decreases (groups.last()?.end else 0, runs.size - (groups.last()?.first else 0))

    spec before = spaces
    proof next_group(shelves, runs, spaces, groups, group)
    Group { first, end, window } = group
    goals = List.filled_by(end - first, at => max(spaces[first + at], least_spaces[first + at]))
    if pack_early(line, window, runs[first..end], goals) is none { return false }
    if end - first == 1
        or goals == spaces[first..end]
        or are_sure_to_reach(line, window, runs[first..end], spaces[first..end], goals) {
      proof after_leaving(shelves, runs, spaces, groups, group)
    } else {
      grow(line, window, runs[first..end], edit spaces[first..end])
      parts = split(line, group, runs, spaces)
      proof after_splitting(shelves, runs, before, spaces, groups, group, parts)
      groups.append(parts)
    }
  }

  true
}

// The `goals` fit. If each run can also have as many years as any of them asks for, or else all
// that it could ever reach, then a fair sharing gives it no less.
fn are_sure_to_reach(line: Track, window: Span, runs: [Run], spaces: [Int], goals: [Int]) -> Bool {
  proved require is_on(line.shelves, window)
    and are_enough(runs, spaces)
    and are_enough(runs, goals)
  proved require fits_in(line.shelves, window, runs, spaces)
  claim never panics

  var years = 0
  for index, run in runs {
    if goals[index] == spaces[index] { continue }
    if run.growth == 0 { return false }
    years = max(years, (goals[index] - run.length).ceil_div(run.growth))
  }

  earliest = pack_early(line, window, runs, spaces) else panic("a group fits its window")
  latest = pack_late(line, window, runs, spaces) else panic("a group fits its window")
  var start = window.start
  for index, run in runs {
    space = Positive.of(i128(run.growth) * years + run.length) else return false
    free = Span { start, end: latest[index].end }
    if free.length() < 0 { return false }
    if line.first_fit(free, run.height, space) is some(span) {
      start = span.end
    } else if start <= earliest[index].start {
      start = free.end
    } else {
      return false
    }
  }

  true
}

// No run could have more, except by leaving another worse off than itself.
pub spec fn is_fair(shelves: [Shelf], runs: [Run], spaces: [Int]) -> Bool {
  every other: List<Int> {
    every gainer in 0..runs.size {
      not (is_fairer(runs, other, spaces, gainer) and fits(shelves, runs, other))
    }
  }
}

// `other` gives `gainer` more than `spaces` does, and any run that it takes from is still as well
// off.
spec fn is_fairer(runs: [Run], other: [Int], spaces: [Int], gainer: Int) -> Bool {
  are_enough(runs, other)
    and 0 <= gainer < runs.size == spaces.size
    and other[gainer] > spaces[gainer]
    and every at in 0..runs.size {
      other[at] >= spaces[at] or is_as_well_off(runs[at], other[at], runs[gainer], other[gainer])
    }
}

// `run` has at least as many years of room as `rival`. Room lasts forever if a run doesn't grow,
// and two such runs compare their room with their length.
spec fn is_as_well_off(run: Run, space: Int, rival: Run, rival_space: Int) -> Bool {
  spare = space - run.length
  rival_spare = rival_space - rival.length
  if rival.growth > 0 {
    spare * rival.growth >= rival_spare * run.growth
  } else {
    run.growth == 0 and spare * rival.length >= rival_spare * run.length
  }
}

pub spec fn lengths(runs: [Run]) -> [Int] {
  claim result.size == runs.size and every at in 0..runs.size { result[at] == runs[at].length }

  runs.map(run => Int(run.length))
}

pub fn can_fit(shelves: [Shelf], runs: [Run]) -> Bool {
  proved require shelving(shelves) <= Int.max_value()
  claim result == fits(shelves, runs, lengths(runs))
  claim never panics

  check_fits(Track(shelves), runs) catch DoesNotFit(_) { return false }
  true
}

fn check_fits(line: Track, runs: [Run]) {
  claim succeeds == fits(line.shelves, runs, lengths(runs))
  claim never panics

  var free = line.whole
  for index, run in runs {
    invariant free.start == pack_end(line.shelves, runs[..index], lengths(runs)[..index], 0)

    proof packing.around(line.shelves, runs, lengths(runs), index, 0)
    span = line.first_fit(free, run.height, run.length)
      else fail DoesNotFit { run, short: run.length - line.capacity(free, run.height) }
    free.start = span.end
  }
}

// Raises the spaces together until at least one run is hemmed in.
fn grow(line: Track, window: Span, runs: [Run], edit spaces: [Int]) {
  proved require runs.size >= 2 and is_on(line.shelves, window) and are_enough(runs, spaces)
  proved require fits_in(line.shelves, window, runs, spaces)
  claim spaces.size == runs.size and every at in 0..runs.size { spaces[at] >= (old spaces)[at] }
  claim if is_balanced(runs, old spaces) { is_balanced(runs, spaces) }
  claim is_any_hemmed_in(line.shelves, window, runs, spaces)
  claim fits_in(line.shelves, window, runs, spaces)
  claim never panics

  // Shelving that no growing run can reach is shared by length, so it still eases a jam.
  is_growing = runs.any(run => run.growth > 0)
  weights = runs.map(run => if is_growing { Int(run.growth) } else { Int(run.length) })
  level = highest_level(line, window, weights, runs, spaces)

  // The next level is at most a millimeter more for each run, and doesn't fit as a whole. Giving it
  // to those that can take it leaves the others with no slack at all, so `split` can set them
  // apart.
  reached = spaces_at(level, weights, runs, spaces)
  wanted = spaces_at(level + 1, weights, runs, spaces)
  proof next_level(level, weights, runs, spaces)
  top_up(line, window, runs, reached, wanted, edit spaces)
  proof stays_balanced(level, weights, runs, old spaces, spaces)
}

// Returns the highest level whose spaces fit the window.
fn highest_level(line: Track, window: Span, weights: [Int], runs: [Run], spaces: [Int]) -> Int {
  proved require runs.size >= 2 and is_on(line.shelves, window) and are_enough(runs, spaces)
  proved require are_weights(weights, runs) and fits_in(line.shelves, window, runs, spaces)
  claim is_level(result, runs) and is_level(result + 1, runs)
  claim fits_in(line.shelves, window, runs, raised(result, weights, runs, spaces))
  claim not fits_in(line.shelves, window, runs, raised(result + 1, weights, runs, spaces))
  claim never panics

  proof lowest_and_highest(line.shelves, window, weights, runs, spaces)
  var level = 0, too_high = window.length() - runs.sum(run => run.length) + 1
  while too_high - level > 1 {
    invariant 0 <= level < too_high and is_level(too_high, runs)

    middle = level + (too_high - level) / 2
    if pack_early(line, window, runs, spaces_at(middle, weights, runs, spaces)) is none {
      too_high = middle
    } else {
      level = middle
    }
  }

  level
}

// Gives each run in turn what it `wanted`, if that leaves the later ones what they've `reached`.
fn top_up(
  line: Track,
  window: Span,
  runs: [Run],
  reached: [Int],
  wanted: [Int],
  edit spaces: [Int],
) {
  proved require is_on(line.shelves, window)
    and are_enough(runs, reached)
    and are_enough(runs, wanted)
  proved require spaces.size == runs.size and fits_in(line.shelves, window, runs, reached)
  proved require every at in 0..runs.size { reached[at] <= wanted[at] <= reached[at] + 1 }
  claim spaces == wanted or is_any_hemmed_in(line.shelves, window, runs, spaces)
  claim spaces.size == runs.size
  claim every at in 0..runs.size { spaces[at] == reached[at] or spaces[at] == wanted[at] }
  claim fits_in(line.shelves, window, runs, spaces)
  claim never panics

  latest = pack_late(line, window, runs, reached) else panic("the level that was reached fits")
  var start = window.start
  spec var refused = -1  // The latest run that didn't get what it wanted.
  for index, run in runs {
    invariant every at in 0..index { spaces[at] == reached[at] or spaces[at] == wanted[at] }
    invariant start == pack_end(line.shelves, runs[..index], spaces[..index], window.start)
    invariant pack_end(line.shelves, runs[index..], reached[index..], start) <= window.end
    invariant if refused < 0 {
      every at in 0..index { spaces[at] == wanted[at] }
    } else {
      refused < index
        and end_with_more(line.shelves, window, runs, spaces, refused) > latest[refused].end
    }

    proof packing.rest_ends_later(
      line.shelves,
      runs,
      reached,
      index,
      latest[index].start + 1,
      start,
    )
    free = Span { start, end: latest[index].end }
    spaces[index] = if line.first_fit(free, run.height, wanted[index]) is none {
      reached[index]
    } else {
      wanted[index]
    }

    span = line.first_fit(free, run.height, spaces[index])
      else panic("earlier runs leave this one its space")
    proof packing.around(line.shelves, runs, spaces, index, window.start)
    proof packing.rest_ends_later(line.shelves, runs, reached, index + 1, span.end, free.end)
    spec refused = if spaces[index] == wanted[index] { refused } else { index }
    start = span.end
  }

  proof if refused >= 0 {
    was_refused(line.shelves, window, runs, reached, spaces, refused, latest[refused])
  }
}

// At `level`, the run with the greatest weight has that much room, and the others have theirs in
// proportion. None gives back what it has.
fn spaces_at(level: Int, weights: [Int], runs: [Run], spaces: [Int]) -> List<Int> {
  proved require is_level(level, runs) and are_weights(weights, runs) and spaces.size == runs.size
  claim result == raised(level, weights, runs, spaces)
  claim never panics

  greatest = weights.max() else panic("a group has runs")
  List.filled_by(runs.size, index => {
    share =
      level.mul_div(weights[index], greatest, :floor) else panic("a share is within the level")
    max(spaces[index], runs[index].length + share)
  })
}

// Divides a group wherever two neighbors can't get in each other's way.
fn split(line: Track, group: Group, runs: [Run], spaces: [Int]) -> List<Group> {
  proved require are_enough(runs, spaces) and group_fits(line.shelves, runs, spaces, group)
  claim are_parts(result, group.first, group.end, group.window)
  claim every piece in result { is_cut_from(line.shelves, runs, spaces, group, piece) }
  claim if group.end - group.first >= 2
      and is_any_hemmed_in(
        line.shelves,
        group.window,
        runs[group.first..group.end],
        spaces[group.first..group.end],
      ) {
    result.size >= 2
  }

  claim never panics

  own_runs = runs[group.first..group.end]
  own_spaces = spaces[group.first..group.end]
  earliest =
    pack_early(line, group.window, own_runs, own_spaces) else panic("a group fits its window")
  latest = pack_late(line, group.window, own_runs, own_spaces) else panic("a group fits its window")
  var groups = List<Group>(), first = 0
  for last in 0..own_runs.size {
    invariant 0 <= first <= last and (last < own_runs.size or first == last)
    invariant are_parts(groups, group.first, group.first + first, group.window)
    invariant every piece in groups {
      first == own_runs.size or piece.window.end <= earliest[first].start
    }

    invariant every at in first..last {
      at + 1 < own_runs.size and latest[at].end > earliest[at + 1].start
    }

    invariant first < own_runs.size
      or groups.size != 1
      or every at in 1..own_runs.size { latest[at - 1].end > earliest[at].start }

    end = last + 1
    if end < own_runs.size and latest[last].end > earliest[end].start { continue }
    window = Span { start: earliest[first].start, end: latest[last].end }
    piece = Group { first: group.first + first, end: group.first + end, window }
    proof cut(line.shelves, runs, spaces, group, piece, earliest[first], latest[last])
    groups.push(piece)
    first = end
  }

  proof stands_apart(line.shelves, group.window, own_runs, own_spaces, earliest, latest)
  groups
}
