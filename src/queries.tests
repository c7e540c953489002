pub data Kept { line: Size, reason: Reason, cells: List<Text> }

pub fn kept_in(queries: Queries) -> List<Kept> {
  var kept = List<Kept>()
  for page in queries.pages {
    page.each_query(0, query => {
      cells = [query.name, query.latitude, query.longitude].map(cell => {
        expect cell.padded.size >= padding
        cell.text().utf8_lossy()
      })

      kept.push(Kept { line: query.line, reason: query.reason, cells })
    })
  }

  kept
}

data Sample { step: u32, reason: Reason, name: Text, repeats: u8, latitude: Text, longitude: Text }

test "queries come back as they were added" (samples: List<Sample>) {
  var queries = Queries.new(), added = List<Kept>(), line = 0
  for sample in samples {
    line += sample.step
    (reason, name) = (sample.reason, sample.name.repeat(sample.repeats))
    cells = Cells {
      name: name.bytes,
      latitude: sample.latitude.bytes,
      longitude: sample.longitude.bytes,
    }

    queries.add(line, reason, cells)
    added.push(Kept { line, reason, cells: [name, sample.latitude, sample.longitude] })
  }

  expect kept_in(queries) == added
}

test "a query can be larger than a page" {
  var queries = Queries.new()
  name = "x".repeat(page_size + 1)
  for line in 1..=2 {
    queries.add(line, :no_region, Cells { name: name.bytes, latitude: "1".bytes, longitude: [] })
  }

  expect kept_in(queries)
    == [1, 2].map(line => Kept { line, reason: :no_region, cells: [name, "1", ""] })
}
