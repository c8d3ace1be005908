// Why the shares are fair. The runs of a group are within a millimeter of equally well off, so a
// fairer sharing takes nothing from the gainer's group. It therefore has to keep the gainer inside
// each window that it's given, and it ends up with all of the last one.
part of spacing

// `run` couldn't give `rival` a millimeter of room and still be as well off.
spec fn cannot_spare(run: Run, space: Int, rival: Run, rival_space: Int) -> Bool {
  opaque
  space == run.length or not is_as_well_off(run, space - 1, rival, rival_space + 1)
}

spec fn is_balanced(runs: [Run], spaces: [Int]) -> Bool {
  spaces.size == runs.size and every at in 0..runs.size {
    every rival in 0..runs.size {
      cannot_spare(runs[at], spaces[at], runs[rival], spaces[rival])
    }
  }
}

// A share that's no more than the next level's is within a millimeter of its proportion.
proof fn shares_are_close(
  level: Int,
  greatest: Int,
  weight: Int,
  spare: Int,
  rival_weight: Int,
  rival_spare: Int,
) {
  require level >= 0, 0 <= weight <= greatest, 0 <= rival_weight <= greatest
  require 0 < spare <= share_at(level + 1, weight, greatest),
    rival_spare >= share_at(level, rival_weight, greatest)
  claim weight > 0 and (spare - 1) * rival_weight < (rival_spare + 1) * weight

  prove level * rival_weight + 1 <= (rival_spare + 1) * greatest
}

proof fn stays_balanced(level: Int, weights: [Int], runs: [Run], before: [Int], spaces: [Int]) {
  require level >= 0, are_weights(weights, runs), are_enough(runs, before), spaces.size == runs.size
  require every at, run in runs { weights[at] == run.growth }
    or every at, run in runs { run.growth == 0 and weights[at] == run.length }
  require every at in 0..runs.size {
    raised(level, weights, runs, before)[at]
      <= spaces[at]
      <= raised(level + 1, weights, runs, before)[at]
  }

  claim if is_balanced(runs, before) { is_balanced(runs, spaces) }

  if is_balanced(runs, before) {
    prove every at in 0..runs.size {
      every rival in 0..runs.size {
        cannot_spare(runs[at], spaces[at], runs[rival], spaces[rival])
      }
    } by {
      if spaces[at] == before[at] {
        prove cannot_spare(runs[at], before[at], runs[rival], before[rival])
      } else {
        shares_are_close(
          level,
          weights.max() else 0,
          weights[at],
          spaces[at] - runs[at].length,
          weights[rival],
          spaces[rival] - runs[rival].length,
        )
      }
    }
  }
}

// A fairer sharing that fits can only be for a run that isn't settled, and fits that run's window.
spec fn is_contained(
  shelves: [Shelf],
  runs: [Run],
  spaces: [Int],
  groups: [Group],
  other: [Int],
  gainer: Int,
) -> Bool {
  opaque
  if not (is_fairer(runs, other, spaces, gainer) and fits(shelves, runs, other)) { return true }
  gainer < (groups.last()?.end else 0) and every group in groups {
    if group.first <= gainer < group.end { group_fits(shelves, runs, other, group) }
  }
}

spec fn is_group_balanced(runs: [Run], spaces: [Int], group: Group) -> Bool {
  group.first <= group.end <= runs.size == spaces.size and every at in group.first..group.end {
    every rival in group.first..group.end {
      cannot_spare(runs[at], spaces[at], runs[rival], spaces[rival])
    }
  }
}

spec fn is_fair_so_far(shelves: [Shelf], runs: [Run], spaces: [Int], groups: [Group]) -> Bool {
  every group in groups { is_group_balanced(runs, spaces, group) } and every other: List<Int> {
    every gainer in 0..runs.size { is_contained(shelves, runs, spaces, groups, other, gainer) }
  }
}

proof fn fair_at_the_start(
  shelves: [Shelf],
  runs: [Run],
  spaces: [Int],
  whole: Group,
  groups: [Group],
) {
  require spaces == lengths(runs)
  require whole.first == 0,
    whole.end == runs.size,
    whole.window.start == 0,
    whole.window.end == shelving(shelves)
  require are_parts(groups, 0, runs.size, whole.window)
  require every piece in groups { is_cut_from(shelves, runs, spaces, whole, piece) }
  claim is_fair_so_far(shelves, runs, spaces, groups)

  prove every other: List<Int> {
    every gainer in 0..runs.size { is_contained(shelves, runs, spaces, groups, other, gainer) }
  } by {
    if are_enough(runs, other) and fits(shelves, runs, other) {
      prove every piece in groups { group_fits(shelves, runs, other, piece) } by {
        stays_inside(shelves, runs, spaces, other, whole, piece)
      }
    }
  }
}

// What's fairer than the grown spaces was fairer than those before.
proof fn was_contained(
  shelves: [Shelf],
  runs: [Run],
  before: [Int],
  spaces: [Int],
  waiting: [Group],
  group: Group,
  other: [Int],
  gainer: Int,
) {
  require has_grown(before, spaces, group),
    is_contained(shelves, runs, before, waiting + [group], other, gainer)
  require is_fairer(runs, other, spaces, gainer), fits(shelves, runs, other)
  claim gainer < group.end and (gainer < group.first or group_fits(shelves, runs, other, group))
  claim every earlier in waiting {
    if earlier.first <= gainer < earlier.end { group_fits(shelves, runs, other, earlier) }
  }
}

proof fn fair_after_settling(
  shelves: [Shelf],
  runs: [Run],
  before: [Int],
  spaces: [Int],
  waiting: [Group],
  group: Group,
) {
  require is_underway(shelves, runs, before, waiting + [group]), group.end == group.first + 1
  require is_fair_so_far(shelves, runs, before, waiting + [group]),
    group.first < runs.size == before.size
  require spaces == before.with_item_at(
    group.first,
    room(shelves, runs[group.first].height, group.window.start, group.window.end),
  )
  claim is_fair_so_far(shelves, runs, spaces, waiting)

  next_group(shelves, runs, before, waiting, group)
  prove every other: List<Int> {
    every gainer in 0..runs.size { is_contained(shelves, runs, spaces, waiting, other, gainer) }
  } by {
    if is_fairer(runs, other, spaces, gainer) and fits(shelves, runs, other) {
      was_contained(shelves, runs, before, spaces, waiting, group, other, gainer)
    }
  }
}

proof fn fair_after_splitting(
  shelves: [Shelf],
  runs: [Run],
  before: [Int],
  spaces: [Int],
  waiting: [Group],
  group: Group,
  parts: [Group],
) {
  require is_underway(shelves, runs, before, waiting + [group]), has_grown(before, spaces, group)
  require is_fair_so_far(shelves, runs, before, waiting + [group])
  require group.first <= group.end <= runs.size == spaces.size
  require is_balanced(runs[group.first..group.end], spaces[group.first..group.end])
  require are_parts(parts, group.first, group.end, group.window)
  require every piece in parts { is_cut_from(shelves, runs, spaces, group, piece) }
  claim is_fair_so_far(shelves, runs, spaces, waiting + parts)

  Group { first, end, .. } = group

  prove every other: List<Int> {
    every gainer in 0..runs.size {
      is_contained(shelves, runs, spaces, waiting + parts, other, gainer)
    }
  } by {
    if is_fairer(runs, other, spaces, gainer) and fits(shelves, runs, other) {
      was_contained(shelves, runs, before, spaces, waiting, group, other, gainer)
      if gainer >= first {
        // The group is balanced, so `other` takes nothing from it.
        prove every at in first..end { spaces[at] <= other[at] }
        prove every piece in parts { group_fits(shelves, runs, other, piece) } by {
          stays_inside(shelves, runs, spaces, other, group, piece)
        }
      }
    }
  }
}
