// Keeps track of the rows that run over several lines. Nothing in a file tells a real note of
// several lines from a stray quote that has taken in other records, so the editor is told of both.

// A row's first and last lines.
pub data Extent { first: Size, last: Size }

// For a row in a part of a file, whose lines were counted from 1.
pub fn Extent.after(self, lines_before: Size) -> Extent {
  Extent { first: lines_before + @first, last: lines_before + @last }
}

const max_named = 10

pub type LongRows {
  pub readonly named: List<Extent> = [],
  pub readonly count: Size = 0,
  pub readonly all: ProofOnly<List<Extent>> = proof_only([]),
}
  // It counts them all, and names the first ten.
  claim @count == @all.size and @named == @all.first_items(10)

pub fn LongRows.new() -> LongRows {
  claim result.all == []

  LongRows {}
}

// Takes any row, and leaves it out if it has just one line.
pub fn LongRows.add(edit self, row: Extent) {
  claim @all == if row.first == row.last { old @all } else { old @all + [row] }

  if row.first == row.last { return }
  if @named.size < max_named { @named.push(row) }
  @count += 1
  @all = proof_only(@all + [row])
}

pub spec fn LongRows.all_after(self, lines_before: Size) -> [Extent] {
  @all.map(row => row.after(lines_before))
}

// Adds those of the table's next section.
pub fn LongRows.append(edit self, more: LongRows, lines_before: Size) {
  claim @all == old @all + more.all_after(lines_before)

  for row in more.named.first_items(max_named - @named.size) {
    @named.push(row.after(lines_before))
  }

  @count += more.count
  @all = proof_only(@all + more.all_after(lines_before))
}
