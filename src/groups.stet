// Sums up how the records of each batch fared in each region.
import system { no_limit }
import ./batches { Inside }
import ./lanes { Landings }
import ./verdicts { Outside, is_inside }

// The records of one region whose batch is spelled one way.
pub data Group { region: u32, inside: Inside, first_line: Size, outside_start: Size }

// One spelling of a batch's name. Its groups go up to where the next one's start.
data Spelling { name_start: Size, groups_start: Size }

// The groups are laid out by batch in a few flat lists, since there can be very many small ones.
pub type Batches {
  names: Text = "",
  // The last is only an end.
  spellings: List<Spelling> = [Spelling { name_start: 0, groups_start: 0 }],
  pub readonly groups: List<Group> = [],
  outside: List<Outside> = [],
}

pub fn Batches.new() -> Batches { Batches {} }

pub fn Batches.size(self) -> Size { @spellings.size - 1 }

pub fn Batches.name(self, batch: Size) -> Str {
  @names[@spellings[batch].name_start..@spellings[batch + 1].name_start]
}

// Returns where the batch's groups start and end in `groups`. It has at least one.
pub fn Batches.groups_of(self, batch: Size) -> (Size, Size) {
  (@spellings[batch].groups_start, @spellings[batch + 1].groups_start)
}

// Returns the landings of the group's records that are outside.
pub fn Batches.outside_of(self, group: Size) -> [Outside] {
  @outside[@groups[group].outside_start..@groups.get(group + 1)?.outside_start else @outside.size]
}

// A record that has been tested. The proofs keep a list of these, which the program doesn't.
pub spec data Tested { line: Int, group: Size, landings: Landings }

pub spec fn inside_in(records: [Tested], group: Int) -> [Landings] {
  records
    .filter(each => each.group == group and is_inside(each.landings))
    .map(each => each.landings)
}

pub spec fn outside_in(records: [Tested], group: Int) -> [Landings] {
  records
    .filter(each => each.group == group and not is_inside(each.landings))
    .map(each => each.landings)
}

spec fn listed_for(outside: [(u32, Outside)], group: Int) -> [Landings] {
  outside.filter(each => each.0 == group).map(each => each.1)
}

// A group may stay empty, if it was made for a row that then turned out to be unreadable.
data OpenGroup {
  batch: Size,
  region: Size,
  first_line: Size = no_limit,
  inside: Inside = Inside.new(),
  outside_count: Size = 0,
}

// Takes records in any order.
pub type Grouper {
  batches: Map<Text, Size> = Map(),
  by_key: Map<(Size, Size), Size> = Map(),
  groups: List<OpenGroup> = [],
  outside: List<(u32, Outside)> = [],  // With the group of each.
  pub readonly records: ProofOnly<List<Tested>> = proof_only([]),
}
  claim every at, entry in @batches.entry_list() { entry.value == at }
  claim every key, at in @by_key {
    at < @groups.size and (@groups[at].batch, @groups[at].region) == key
  }
  claim every record in @records { record.group < @groups.size }
  claim every each in @outside { each.0 < @groups.size }

  // Each group sums up its own records, and no others.
  claim every at, open in @groups {
    open.inside.records == inside_in(@records, at)
      and listed_for(@outside, at) == outside_in(@records, at)
      and open.outside_count == outside_in(@records, at).size
  }

  claim every record in @records { @groups[record.group].first_line != no_limit }

pub fn Grouper.new() -> Grouper {
  claim result.records == []

  Grouper {}
}

pub spec fn Grouper.is_batch(self, batch: Size, name: [u8]) -> Bool {
  batch < @batches.size and @batches.entry_list()[batch].key.bytes == name
}

// Whether the group is for this batch and region.
pub spec fn Grouper.is_group(self, group: Size, batch: Size, region: Size) -> Bool {
  group < @groups.size and @groups[group].batch == batch and @groups[group].region == region
}

// Whether each batch and group that `earlier` has still means the same.
pub spec fn Grouper.extends(self, earlier: Grouper) -> Bool {
  (every at, entry in earlier.batches.entry_list() { @is_batch(at, entry.key.bytes) })
    and every at, open in earlier.groups { @is_group(at, open.batch, open.region) }
}

pub fn Grouper.batch(edit self, name: Str) -> Size {
  claim @is_batch(result, name.bytes) and @extends(old self) and @records == old @records

  @batches.get_or_insert(name, @batches.size)
}

pub fn Grouper.group(edit self, batch: Size, region: Size) -> Size {
  claim @is_group(result, batch, region) and @extends(old self) and @records == old @records

  group = @by_key.get_or_insert((batch, region), @groups.size)
  if group == @groups.size { @groups.push(OpenGroup { batch, region }) }
  group
}

pub fn Grouper.region_of(self, group: Size) -> Size { @groups[group].region }

pub spec fn are_all_in(records: [Tested], group: Size) -> Bool {
  records.all(each => each.group == group)
}

// Whether `inside` sums up these records, which are all in the group.
pub spec fn sums_up(inside: Inside, records: [Tested], group: Size) -> Bool {
  inside.records == records.map(each => each.landings) and are_all_in(records, group)
}

pub fn Grouper.add_inside(
  edit self,
  group: Size,
  inside: Inside,
  first_line: Size,
  records: ProofOnly<List<Tested>>,
) {
  require first_line < no_limit
  proved require sums_up(inside, records, group)
  claim @records == old @records + records and @extends(old self)

  edit open = @groups[group]
  open.inside.add(inside)
  open.first_line = min(open.first_line, first_line)
  @records = proof_only(@records + records)
}

pub fn Grouper.add_outside(edit self, group: Size, landings: Outside, line: Size) {
  require line < no_limit
  claim @records == old @records + [Tested { line, group, landings }] and @extends(old self)

  edit open = @groups[group]
  open.outside_count += 1
  open.first_line = min(open.first_line, line)
  @outside.push((u32(group), landings))
  @records = proof_only(@records + [Tested { line, group, landings }])
}

pub fn Grouper.finish(self) -> Batches {
  var order =
    List.filled_by(@groups.size, at => at).into_filtered(at => @groups[at].first_line != no_limit)
  order.sort_by_int(at => @groups[at].batch)

  names = @batches.keys()
  var done = Batches { outside: List.filled(@outside.size, 0) }
  var next_outside = List.filled(@groups.size, 0), outside_start = 0
  done.groups.reserve_exact(order.size)
  for members in order.chunks_by(at => @groups[at].batch) {
    for at in members {
      OpenGroup { region, inside, first_line, outside_count, .. } = @groups[at]
      done.groups.push(Group { region: u32(region), inside, first_line, outside_start })
      next_outside[at] = outside_start
      outside_start += outside_count
    }

    done.names.add(names[@groups[members[0]].batch])
    done.spellings.push(Spelling { name_start: done.names.size, groups_start: done.groups.size })
  }

  for (group, landings) in @outside {
    done.outside[next_outside[group]] = landings
    next_outside[group] += 1
  }

  done
}
