// Finds matches in rising order, a batch at a time, when there are too many to hold.
//
// A batch is the matches that end on one line, which a search of the lines before it finds. If
// those are still too many, they're divided in the same way. Where matches are plentiful the first
// ones end early, so those searches are small.
import ./amounts { Totals }
import ./line_sets { LineSet, Subset, Summary }
import ./slice_search
import ./tuning { Tuning }

// The matches that are made of `chosen` and any of the first `open_lines` lines.
type Batch { chosen: Subset, open_lines: Int }

pub type Batches {
  lines: List<Subset>,  // those that are in some matches but not all
  declared: Totals,
  room: Int,
  tuning: Tuning,
  pending: List<Batch> = [],  // with the lowest last
}

// The summary's common lines may include some that aren't in `lines`, and that `declared` leaves
// out.
pub fn Batches.new(
  lines: [Subset],
  declared: Totals,
  room: Int,
  summary: Summary,
  tuning: Tuning,
) -> Batches {
  var common = Subset {}
  for line in lines {
    if line.lines & summary.in_every != 0 { common = common.plus(line) }
  }

  in_doubt = lines.filter(line => line.lines & summary.in_doubt() != 0)
  var batches = Batches { lines: in_doubt, declared, room, tuning }
  batches.divide(Batch {
    chosen: Subset { ..common, lines: summary.in_every },
    open_lines: batches.lines.size,
  })

  batches
}

// Returns the next batch, which may be empty, or none after the last.
pub fn Batches.next(edit self) -> List<LineSet>? {
  loop {
    batch = try @pending.pop()
    (needed, room_left) = (@declared.minus(batch.chosen.totals), @room - batch.chosen.size)
    found = slice_search.search(@lines[..batch.open_lines], needed, room_left, @tuning)
    if found.kept is some(kept) { return kept.map(set => set | batch.chosen.lines) }
    @divide(batch)
  }
}

fn Batches.divide(edit self, batch: Batch) {
  early_lines = batch.open_lines * 2 / 5  // These are too few to be worth a search each.
  for last in reverse early_lines..batch.open_lines {
    @pending.push(Batch { chosen: batch.chosen.plus(@lines[last]), open_lines: last })
  }

  @pending.push(Batch { chosen: batch.chosen, open_lines: early_lines })
}
