// Sums up how the records of each batch fared in each region.
import system { no_limit }
import ./batches { Inside }
import ./verdicts { Outside }

// The records of one region whose batch is spelled one way.
pub data Group { region: u32, inside: Inside, first_line: Size, outside_start: Size }

// One spelling of a batch's name. Its groups go up to where the next one's start.
data Spelling { name_start: Size, groups_start: Size }

// The groups are laid out by batch in a few flat lists, since there can be very many small ones.
pub type Batches {
  names: Text = "",
  // The last is only an end.
  spellings: List<Spelling> = [Spelling { name_start: 0, groups_start: 0 }],
  pub readonly groups: List<Group> = [],
  outside: List<Outside> = [],
}

pub fn Batches.new() -> Batches { Batches {} }

pub fn Batches.size(self) -> Size { @spellings.size - 1 }

pub fn Batches.name(self, batch: Size) -> Str {
  @names[@spellings[batch].name_start..@spellings[batch + 1].name_start]
}

// Returns where the batch's groups start and end in `groups`. It has at least one.
pub fn Batches.groups_of(self, batch: Size) -> (Size, Size) {
  (@spellings[batch].groups_start, @spellings[batch + 1].groups_start)
}

// Returns the landings of the group's records that are outside.
pub fn Batches.outside_of(self, group: Size) -> [Outside] {
  @outside[@groups[group].outside_start..@groups.get(group + 1)?.outside_start else @outside.size]
}

// A group may stay empty, if it was made for a row that then turned out to be unreadable.
data OpenGroup {
  batch: Size,
  region: Size,
  first_line: Size = no_limit,
  inside: Inside = Inside.new(),
  outside_count: Size = 0,
}

// Takes records in any order.
pub type Grouper {
  batches: Map<Text, Size> = Map(),
  by_key: Map<(Size, Size), Size> = Map(),
  groups: List<OpenGroup> = [],
  outside: List<(u32, Outside)> = [],  // With the group of each.
}

pub fn Grouper.new() -> Grouper { Grouper {} }

pub fn Grouper.batch(edit self, name: Str) -> Size { @batches.get_or_insert(name, @batches.size) }

pub fn Grouper.group(edit self, batch: Size, region: Size) -> Size {
  group = @by_key.get_or_insert((batch, region), @groups.size)
  if group == @groups.size { @groups.push(OpenGroup { batch, region }) }
  group
}

pub fn Grouper.region_of(self, group: Size) -> Size { @groups[group].region }

pub fn Grouper.add_inside(edit self, group: Size, inside: Inside, first_line: Size) {
  edit open = @groups[group]
  open.inside.add(inside)
  open.first_line = min(open.first_line, first_line)
}

pub fn Grouper.add_outside(edit self, group: Size, landings: Outside, line: Size) {
  edit open = @groups[group]
  open.outside_count += 1
  open.first_line = min(open.first_line, line)
  @outside.push((u32(group), landings))
}

pub fn Grouper.finish(self) -> Batches {
  var order =
    List.filled_by(@groups.size, at => at).into_filtered(at => @groups[at].first_line != no_limit)
  order.sort_by_int(at => @groups[at].batch)

  names = @batches.keys()
  var done = Batches { outside: List.filled(@outside.size, 0) }
  var next_outside = List.filled(@groups.size, 0), outside_start = 0
  done.groups.reserve_exact(order.size)
  for members in order.chunks_by(at => @groups[at].batch) {
    for at in members {
      OpenGroup { region, inside, first_line, outside_count, .. } = @groups[at]
      done.groups.push(Group { region: u32(region), inside, first_line, outside_start })
      next_outside[at] = outside_start
      outside_start += outside_count
    }

    done.names.add(names[@groups[members[0]].batch])
    done.spellings.push(Spelling { name_start: done.names.size, groups_start: done.groups.size })
  }

  for (group, landings) in @outside {
    done.outside[next_outside[group]] = landings
    next_outside[group] += 1
  }

  done
}
