// Sums up how the records of each batch fared in each region.
import system { no_limit }
import ./batches { Inside }
import ./lanes { Landings }
import ./verdicts { Outside, is_inside }

// The records of one region whose batch is spelled one way.
pub data Group {
  region: u32,
  inside: Inside,
  first_line: Size,
  outside_start: Size,
  source: ProofOnly<Size>,  // Which of the Grouper's groups it was.
}

// One spelling of a batch's name. Its groups go up to where the next one's start.
data Spelling { name_start: Size, groups_start: Size }

// The groups are laid out by batch in a few flat lists, since there can be very many small ones.
pub type Batches {
  names: Text = "",
  // The last is only an end.
  spellings: List<Spelling> = [Spelling { name_start: 0, groups_start: 0 }],
  pub readonly groups: List<Group> = [],
  outside: List<Outside> = [],
}

pub fn Batches.new() -> Batches { Batches {} }

pub fn Batches.size(self) -> Size { @spellings.size - 1 }

pub spec fn Batches.count(self) -> Int { @spellings.size - 1 }

pub fn Batches.name(self, batch: Size) -> Str {
  @names[@spellings[batch].name_start..@spellings[batch + 1].name_start]
}

// Returns where the batch's groups start and end in `groups`. It has at least one.
pub fn Batches.groups_of(self, batch: Size) -> (Size, Size) {
  (@spellings[batch].groups_start, @spellings[batch + 1].groups_start)
}

// Returns the landings of the group's records that are outside.
pub fn Batches.outside_of(self, group: Size) -> [Outside] {
  @outside[@groups[group].outside_start..@groups.get(group + 1)?.outside_start else @outside.size]
}

// What a group holds, for claims.
pub spec data Share { region: Int, inside: List<Landings>, outside: List<Landings> }

pub spec fn Batches.share(self, group: Int) -> Share {
  if not 0 <= group < @groups.size { return Share { region: 0, inside: [], outside: [] } }
  start = @groups[group].outside_start
  end = if group + 1 < @groups.size { @groups[group + 1].outside_start } else { @outside.size }
  Share {
    region: @groups[group].region,
    inside: @groups[group].inside.records,
    outside: if start <= end <= @outside.size { @outside[start..end] } else { [] },
  }
}

pub spec fn Batches.shares(self, batch: Int) -> [Share] {
  if not 0 <= batch < @spellings.size - 1 { return [] }
  @shares_between(@spellings[batch].groups_start, @spellings[batch + 1].groups_start)
}

pub spec fn Batches.shares_between(self, start: Int, end: Int) -> [Share] {
  decreases max(end - start, 0)

  if end <= start { [] } else { @shares_between(start, end - 1) + [@share(end - 1)] }
}

// A record that has been tested. The proofs keep a list of these, which the program doesn't.
pub spec data Tested { line: Int, group: Size, landings: Landings }

pub spec fn inside_in(records: [Tested], group: Int) -> [Landings] {
  records
    .filter(each => each.group == group and is_inside(each.landings))
    .map(each => each.landings)
}

pub spec fn outside_in(records: [Tested], group: Int) -> [Landings] {
  records
    .filter(each => each.group == group and not is_inside(each.landings))
    .map(each => each.landings)
}

spec fn listed_for(outside: [(u32, Outside)], group: Int) -> [Landings] {
  outside.filter(each => each.0 == group).map(each => each.1)
}

// A group may stay empty, if it was made for a row that then turned out to be unreadable.
data OpenGroup {
  batch: Size,
  region: Size,
  first_line: Size = no_limit,
  inside: Inside = Inside.new(),
  outside_count: Size = 0,
}

// Takes records in any order.
pub type Grouper {
  batches: Map<Text, Size> = Map(),
  by_key: Map<(Size, Size), Size> = Map(),
  groups: List<OpenGroup> = [],
  outside: List<(u32, Outside)> = [],  // With the group of each.
  pub readonly records: ProofOnly<List<Tested>> = proof_only([]),
}
  claim every at, entry in @batches.entry_list() { entry.value == at }
  claim every key, at in @by_key {
    at < @groups.size and (@groups[at].batch, @groups[at].region) == key
  }
  claim every record in @records { record.group < @groups.size }
  claim every each in @outside { each.0 < @groups.size }

  // Each group sums up its own records, and no others.
  claim every at, open in @groups {
    open.inside.records == inside_in(@records, at)
      and listed_for(@outside, at) == outside_in(@records, at)
      and open.outside_count == outside_in(@records, at).size
  }

  claim every record in @records { @groups[record.group].first_line != no_limit }
  claim every each in @outside { @groups[each.0].first_line != no_limit }

pub fn Grouper.new() -> Grouper {
  claim result.records == []

  Grouper {}
}

pub spec fn Grouper.is_batch(self, batch: Size, name: [u8]) -> Bool {
  batch < @batches.size and @batches.entry_list()[batch].key.bytes == name
}

// Whether the group is for this batch and region.
pub spec fn Grouper.is_group(self, group: Size, batch: Size, region: Size) -> Bool {
  group < @groups.size and @groups[group].batch == batch and @groups[group].region == region
}

// The same, given the batch's name.
pub spec fn Grouper.is_group_for(self, group: Size, batch: [u8], region: Size) -> Bool {
  group < @groups.size
    and @is_batch(@groups[group].batch, batch)
    and @groups[group].region == region
}

// Whether each batch and group that `earlier` has still means the same.
pub spec fn Grouper.extends(self, earlier: Grouper) -> Bool {
  (every at, entry in earlier.batches.entry_list() { @is_batch(at, entry.key.bytes) })
    and every at, open in earlier.groups { @is_group(at, open.batch, open.region) }
}

pub fn Grouper.batch(edit self, name: Str) -> Size {
  claim @is_batch(result, name.bytes) and @extends(old self) and @records == old @records

  @batches.get_or_insert(name, @batches.size)
}

pub fn Grouper.group(edit self, batch: Size, region: Size) -> Size {
  claim @is_group(result, batch, region) and @extends(old self) and @records == old @records

  group = @by_key.get_or_insert((batch, region), @groups.size)
  if group == @groups.size { @groups.push(OpenGroup { batch, region }) }
  group
}

pub fn Grouper.region_of(self, group: Size) -> Size { @groups[group].region }

pub spec fn are_all_in(records: [Tested], group: Size) -> Bool {
  records.all(each => each.group == group)
}

// Whether `inside` sums up these records, which are all in the group.
pub spec fn sums_up(inside: Inside, records: [Tested], group: Size) -> Bool {
  inside.records == records.map(each => each.landings) and are_all_in(records, group)
}

pub fn Grouper.add_inside(
  edit self,
  group: Size,
  inside: Inside,
  first_line: Size,
  records: ProofOnly<List<Tested>>,
) {
  require first_line < no_limit
  proved require sums_up(inside, records, group)
  claim @records == old @records + records and @extends(old self)

  edit open = @groups[group]
  open.inside.add(inside)
  open.first_line = min(open.first_line, first_line)
  @records = proof_only(@records + records)
}

pub fn Grouper.add_outside(edit self, group: Size, landings: Outside, line: Size) {
  require line < no_limit
  claim @records == old @records + [Tested { line, group, landings }] and @extends(old self)

  edit open = @groups[group]
  open.outside_count += 1
  open.first_line = min(open.first_line, line)
  @outside.push((u32(group), landings))
  @records = proof_only(@records + [Tested { line, group, landings }])
}

// Returns the groups that have records, with each batch's together.
fn Grouper.used_groups(self) -> List<Size> {
  claim every at in result { at < @groups.size }
  claim every at, open in @groups { open.first_line == no_limit or result.has(at) }
  claim are_distinct(result)

  var order = List<Size>()
  for at, open in @groups {
    invariant every k in 0..at { @groups[k].first_line == no_limit or order.has(k) }

    if open.first_line != no_limit { order.push(at) }
  }

  order.sort_by_int(at => @groups[at].batch)
  order
}

spec fn are_distinct(order: [Size]) -> Bool {
  every later in 0..order.size {
    every earlier in 0..later { order[earlier] != order[later] }
  }
}

// Whether each batch has some groups, and each group is in one batch.
spec fn Batches.is_divided(self) -> Bool {
  @spellings.size > 0
    and @spellings[0].groups_start == 0
    and @spellings[@spellings.size - 1].groups_start == @groups.size
    and every at in 1..@spellings.size {
      @spellings[at - 1].groups_start < @spellings[at].groups_start
    }
}

// Whether each of the groups from `first` to `last` is of the batch that's named between them.
spec fn Grouper.are_named(
  self,
  order: [Size],
  names: [u8],
  first: Spelling,
  last: Spelling,
) -> Bool {
  first.name_start <= last.name_start <= names.size
    and last.groups_start <= order.size
    and every at in first.groups_start..last.groups_start {
      order[at] < @groups.size
        and @is_batch(@groups[order[at]].batch, names[first.name_start..last.name_start])
    }
}

// Returns the names of these groups' batches, and where each starts.
fn Grouper.spell(self, order: [Size]) -> (Text, List<Spelling>) {
  claim result.1.size > 0
    and result.1[0].groups_start == 0
    and result.1[result.1.size - 1].groups_start == order.size
  claim every at in 1..result.1.size {
    result.1[at - 1].groups_start < result.1[at].groups_start
      and @are_named(order, result.0.bytes, result.1[at - 1], result.1[at])
  }

  keys = @batches.keys()
  var names = "", spellings: List<Spelling> = [Spelling { name_start: 0, groups_start: 0 }]
  for at, group in order {
    spec last = spellings[spellings.size - 1]

    invariant last.name_start == names.size and last.groups_start <= at
    invariant at < order.size or last.groups_start == at
    invariant every k in last.groups_start..at {
      order[k] < @groups.size
        and order[at] < @groups.size
        and @groups[order[k]].batch == @groups[order[at]].batch
    }

    batch = @groups[group].batch
    if order.get(at + 1) is some(next) and @groups[next].batch == batch { continue }
    names.add(keys[batch])
    spellings.push(Spelling { name_start: names.size, groups_start: at + 1 })
  }

  (names, spellings)
}

// Where the landings of the group at `at` start, if the groups are laid out in this order.
spec fn Grouper.start_of(self, order: [Size], at: Int) -> Int {
  claim result >= 0

  if not 0 < at <= order.size { return 0 }
  @start_of(order, at - 1) + listed_for(@outside, order[at - 1]).size
}

proof fn groups_do_not_overlap(grouper: Grouper, order: [Size]) {
  claim every later in 0..order.size + 1 {
    every earlier in 0..later {
      grouper.start_of(order, earlier + 1) <= grouper.start_of(order, later)
    }
  }
}

spec fn is_at(landings: [Outside], part: [Landings], start: Int) -> Bool {
  0 <= start
    and start + part.size <= landings.size
    and every k in 0..part.size { landings[start + k] == part[k] }
}

// Sorts the landings by group. `next` has the place for each group's first one.
fn Grouper.sort_outside(
  self,
  take next: List<Size>,
  size: Size,
  order: ProofOnly<List<Size>>,
) -> List<Outside> {
  proved require are_distinct(order) and size == @start_of(order, order.size)
  proved require every at, group in order {
    group < next.size and next[group] == @start_of(order, at)
  }

  proved require every each in @outside { order.has(each.0) }
  claim result.size == size
  claim every at, group in order {
    is_at(result, listed_for(@outside, group), @start_of(order, at))
  }

  proof groups_do_not_overlap(self, order)
  var sorted = List.filled(size, Outside(0))
  for done, (group, landings) in @outside {
    invariant sorted.size == size
    invariant every at, each in order {
      each < next.size
        and next[each] == @start_of(order, at) + listed_for(@outside[..done], each).size
    }

    invariant every at, each in order {
      is_at(sorted, listed_for(@outside[..done], each), @start_of(order, at))
    }

    prove every each in order {
      listed_for(@outside[..done + 1], each)
        == listed_for(@outside[..done], each) + if each == group { [landings] } else { [] }
    }

    prove every each in order {
      listed_for(@outside[..done + 1], each).size <= listed_for(@outside, each).size
    }

    sorted[next[group]] = landings
    next[group] += 1
  }

  sorted
}

pub fn Grouper.finish(self) -> Batches {
  // Each record's group comes out once, with its own region and just its own records.
  claim every record in @records { result.groups.any(group => group.source == record.group) }
  claim are_distinct(result.groups.map(group => group.source))
  claim every at, group in result.groups {
    group.source < @groups.size
      and result.share(at) == Share {
        region: @groups[group.source].region,
        inside: inside_in(@records, group.source),
        outside: outside_in(@records, group.source),
      }
  }

  // It's in one batch, which has its own name.
  claim result.is_divided()
  claim every at in 1..result.spellings.size {
    @are_named(
      result.groups.map(group => group.source),
      result.names.bytes,
      result.spellings[at - 1],
      result.spellings[at],
    )
  }

  order = @used_groups()
  var groups = List<Group>(), starts = List.filled(@groups.size, Size(0)), outside_start: Size = 0
  groups.reserve_exact(order.size)
  for done, at in order {
    invariant outside_start == @start_of(order, done) and starts.size == @groups.size
    invariant groups.map(group => group.source) == order[..done]
    invariant every k in 0..done { starts[order[k]] == @start_of(order, k) }
    invariant every k, group in groups {
      group.outside_start == @start_of(order, k)
        and group.region == @groups[order[k]].region
        and group.inside.records == @groups[order[k]].inside.records
    }

    OpenGroup { region, inside, first_line, outside_count, .. } = @groups[at]
    groups.push(Group {
      region: u32(region),
      inside,
      first_line,
      outside_start,
      source: proof_only(at),
    })

    starts[at] = outside_start
    outside_start += outside_count
  }

  (names, spellings) = @spell(order)
  Batches {
    names,
    spellings,
    groups,
    outside: @sort_outside(starts, outside_start, proof_only(order)),
  }
}
