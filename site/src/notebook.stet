// What the browser keeps between visits: the marks on each block, and the fossils that were found.
import json { Json }
import ./rules/fossil { Fossil }
import ./rules/pencil { PencilMark }
import ./specimen { Number, Specimen, Stone }

// `marks` is only the ink, and keeps the name that it has in people's saves. The find is kept
// whole, since making its puzzle again just to draw it would be slow.
pub data Entry {
  specimen: Specimen,
  marks: Text = "",
  hints: Size = 0,
  find: Fossil? = none,
  trial: List<PencilMark>? = none,
}

pub Entry is Json

pub data Notebook { last_opened: Specimen = Specimen {}, entries: List<Entry> = [] }
pub Notebook is Json

pub fn Notebook.entry(self, specimen: Specimen) -> Entry {
  @entries.first_where(entry => entry.specimen == specimen) else Entry { specimen }
}

fn Notebook.has_found(self, specimen: Specimen) -> Bool {
  @entries.any(entry => entry.specimen == specimen and entry.find is not none)
}

pub fn Notebook.write(edit self, entry: Entry) {
  // A fossil stays found even if its block is dug again.
  claim every specimen: Specimen {
    @has_found(specimen)
      == (old @has_found(specimen) or (entry.specimen == specimen and entry.find is not none))
  }

  // Each block keeps its own marks, trial, count of hints and fossil.
  claim @entry(entry.specimen).marks == entry.marks and @entry(entry.specimen).hints == entry.hints
  claim @entry(entry.specimen).trial == entry.trial
  claim @entry(entry.specimen).find
    == if entry.find is none { (old self).entry(entry.specimen).find } else { entry.find }
  claim every other: Specimen {
    other == entry.specimen or @entry(other) == old @entry(other)
  }

  if @entries.find_where(other => other.specimen == entry.specimen) is some(at) {
    edit kept = @entries[at]
    kept.marks = entry.marks
    kept.trial = entry.trial
    kept.hints = entry.hints
    if entry.find is not none { kept.find = entry.find }
  } else {
    @entries.push(entry)
  }
}

pub fn Notebook.finds(self) -> List<(Specimen, Fossil)> {
  // The cabinet has every fossil that was found, under its own block's name, and no others.
  claim every entry in @entries {
    if entry.find is some(fossil) { result.has((entry.specimen, fossil)) }
  }

  claim every exhibit in result {
    any entry in @entries { entry.specimen == exhibit.0 and entry.find == exhibit.1 }
  }

  @entries.filter_map(entry => entry.find.map(fossil => (entry.specimen, fossil)))
}

// The first block of this stone, from this number on, whose fossil is still inside.
pub fn Notebook.next_to_dig(self, stone: Stone, from: Int = 1) -> Specimen {
  var candidate = from
  while Number.of(candidate) is some(number) {
    if not @has_found(Specimen { stone, number }) { return Specimen { stone, number } }
    candidate += 1
  }

  Specimen { stone }
}

test "the next block skips those that were found, and starts again after the last" {
  var notebook = Notebook {}
  notebook.write(Entry {
    specimen: Specimen { number: 2 },
    find: Fossil { side: 4, spine: [], jaw: [] },
  })

  notebook.write(Entry { specimen: Specimen { number: 3 } })
  expect notebook.next_to_dig(:pebble, from: 2).number == 3
  expect notebook.next_to_dig(:cobble, from: 2).number == 2
  expect notebook.next_to_dig(:pebble, from: 10000).number == 1
}
