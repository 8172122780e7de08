// Why a way of each part, found separately, makes up a world that's clear of all the rows.

part of parts

// Whether every fact on which the pattern may fail has this label.
spec fn is_in_group(pattern: Pattern, label: Int, groups: Groups, region: Region) -> Bool {
  groups.labels.size == region.choices.size
    and pattern.fits(region.choices.size)
    and every condition in pattern.tests.value {
      if region.may_fail(condition) { groups.labels[condition.fact] == label }
    }
}

spec fn is_anchor(fact: Size, pattern: Pattern, groups: Groups, region: Region) -> Bool {
  fact < groups.labels.size and is_in_group(pattern, groups.labels[fact], groups, region)
}

spec fn is_grouping(
  groups: Groups,
  rows_by_label: [List<Size>],
  region: Region,
  patterns: [Pattern],
  rows: [Size],
) -> Bool {
  region.fits_rows(patterns, rows)
    and groups.labels.size == region.choices.size
    and rows_by_label.size == groups.labels.size
    and (every label, grouped in rows_by_label {
      every row in grouped {
        rows.has(row) and is_in_group(patterns[row], label, groups, region)
      }
    })
    and every row in rows {
      if region.may_match(patterns[row]) {
        any grouped in rows_by_label { grouped.has(row) }
      }
    }
}

proof fn groups_are_parts(
  list: [Part],
  labels: [Size],
  groups: Groups,
  rows_by_label: [List<Size>],
  region: Region,
  patterns: [Pattern],
  rows: [Size],
) {
  require is_grouping(groups, rows_by_label, region, patterns, rows), labels.size == list.size
  require every j, label in labels {
    label < rows_by_label.size and every i in 0..j { labels[i] < label }
  }

  require every at, each in list {
    each.rows == rows_by_label[labels[at]]
      and each.facts == groups.members[labels[at]]
      and each.has_choices_of(region)
  }

  require every label, grouped in rows_by_label { grouped.size == 0 or labels.has(label) }
  claim is_split(list, region, patterns, rows)
}

// The choices that a world gives the part's facts.
spec fn Part.view(self, world: [Size]) -> [Size] { @facts.map(fact => world.get(fact) else 0) }

// The world with the part's facts changed to those of a way.
spec fn Part.put(self, way: [Size], world: [Size]) -> [Size] {
  require way.size == @facts.size
  claim result.size == world.size
  claim every at, fact in @facts {
    if fact < world.size { result[fact] == way[at] }
  }

  claim every fact in 0..world.size { @facts.has(fact) or result[fact] == world[fact] }

  range_list(0, world.size).map(fact => {
    if @facts.find_where(each => each == fact) is some(at) {
      way[at]
    } else {
      world.get(fact) else 0
    }
  })
}

proof fn view_is_way(each: Part, world: World, region: Region, patterns: [Pattern], rows: [Size]) {
  require each.is_in(region, patterns, rows), is_clear(world, region, patterns, rows)
  claim each.has_way(patterns)
  claim every at, fact in each.facts { each.has_way_with(at, world[fact], patterns) }

  way = each.view(world)
  prove every row in each.rows { each.fails(patterns[row], way) }
}

// Taking a way of one part clears its rows, and makes no difference to the other parts' rows.
proof fn way_is_taken(
  list: [Part],
  taken: Int,
  way: World,
  world: World,
  region: Region,
  patterns: [Pattern],
  rows: [Size],
) {
  require is_split(list, region, patterns, rows), region.has(world)
  require 0 <= taken < list.size, list[taken].is_way(way, patterns)

  spec changed = list[taken].put(way, world)
  claim region.has(changed)
  claim every row in list[taken].rows { not patterns[row].matches(changed) }
  claim every at, other in list {
    every row in other.rows {
      if at != taken and not patterns[row].matches(world) { not patterns[row].matches(changed) }
    }
  }

  prove every at, other in list {
    every fact in other.facts {
      if at != taken { changed[fact] == world[fact] }
    }
  }
}

spec fn is_clear_of_first(
  world: [Size],
  count: Int,
  list: [Part],
  region: Region,
  patterns: [Pattern],
) -> Bool {
  region.has(world) and every at, each in list {
    every row in each.rows {
      if at < count { row < patterns.size and not patterns[row].matches(world) }
    }
  }
}

proof fn ways_make_a_world(
  list: [Part],
  count: Int,
  region: Region,
  patterns: [Pattern],
  rows: [Size],
) {
  require is_split(list, region, patterns, rows), 0 <= count <= list.size
  require every each in list { each.has_way(patterns) }
  claim any world: World { is_clear_of_first(world, count, list, region, patterns) }
  decreases count

  if count == 0 {
    prove is_clear_of_first(region.sample(), 0, list, region, patterns)
  } else {
    ways_make_a_world(list, count - 1, region, patterns, rows)
    prove every world: World {
      every way: World {
        if is_clear_of_first(world, count - 1, list, region, patterns)
            and list[count - 1].is_way(way, patterns) {
          any changed: World { is_clear_of_first(changed, count, list, region, patterns) }
        }
      }
    } by {
      way_is_taken(list, count - 1, way, world, region, patterns, rows)
    }
  }
}

// Some world is clear just when each part has a way.
pub proof fn parts_decide(list: [Part], region: Region, patterns: [Pattern], rows: [Size]) {
  require is_split(list, region, patterns, rows)
  claim search.has_clear(region, patterns, rows) == every each in list { each.has_way(patterns) }

  prove every world: World {
    every each in list {
      if is_clear(world, region, patterns, rows) { each.has_way(patterns) }
    }
  } by {
    view_is_way(each, world, region, patterns, rows)
  }

  if every each in list { each.has_way(patterns) } {
    ways_make_a_world(list, list.size, region, patterns, rows)
  }
}

// If some world is clear, then a choice is in a clear world unless its own part has no way with it.
pub proof fn parts_give_choices(
  list: [Part],
  fact: Int,
  choice: Size,
  region: Region,
  patterns: [Pattern],
  rows: [Size],
) {
  require is_split(list, region, patterns, rows), search.has_clear(region, patterns, rows)
  require 0 <= fact < region.choices.size

  spec is_allowed = region.choices[fact].has(choice)
    and every each in list { each.allows(fact, choice, patterns) }
  claim search.has_clear_with(fact, choice, region, patterns, rows) == is_allowed

  prove every world: World {
    every each in list {
      if is_clear(world, region, patterns, rows) { each.allows(fact, world[fact], patterns) }
    }
  } by {
    view_is_way(each, world, region, patterns, rows)
  }

  prove every world: World {
    if is_allowed and is_clear(world, region, patterns, rows) {
      search.has_clear_with(fact, choice, region, patterns, rows)
    }
  } by {
    if list.find_where(each => each.facts.has(fact)) is some(owner) {
      choice_in_part(list, owner, fact, choice, world, region, patterns, rows)
    } else {
      choice_in_no_part(list, fact, choice, world, region, patterns, rows)
    }
  }
}

proof fn choice_in_part(
  list: [Part],
  owner: Int,
  fact: Int,
  choice: Size,
  world: World,
  region: Region,
  patterns: [Pattern],
  rows: [Size],
) {
  require is_split(list, region, patterns, rows), is_clear(world, region, patterns, rows)
  require 0 <= owner < list.size,
    list[owner].facts.has(fact),
    list[owner].allows(fact, choice, patterns)
  claim search.has_clear_with(fact, choice, region, patterns, rows)

  if list[owner].facts.find_where(each => each == fact) is some(at) {
    prove every way: World {
      if list[owner].is_way(way, patterns) and way[at] == choice {
        search.has_clear_with(fact, choice, region, patterns, rows)
      }
    } by {
      way_is_taken(list, owner, way, world, region, patterns, rows)
    }
  }
}

proof fn choice_in_no_part(
  list: [Part],
  fact: Int,
  choice: Size,
  world: World,
  region: Region,
  patterns: [Pattern],
  rows: [Size],
) {
  require is_split(list, region, patterns, rows), is_clear(world, region, patterns, rows)
  require 0 <= fact < region.choices.size, region.choices[fact].has(choice)
  require every each in list { not each.facts.has(fact) }
  claim search.has_clear_with(fact, choice, region, patterns, rows)

  changed = world.with_item_at(fact, choice)
  prove region.has(changed)
}
