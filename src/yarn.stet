// A yarn that's dyed in a repeating sequence, measured in stitches from its start.
import colors { Color }

// This is far beyond any scarf, and keeps products of rows, widths and repeats within an Int.
pub const max_count = 1_000_000

pub type Count = Int where 1 <= it <= max_count

// One color of the sequence, as the crocheter entered it.
pub data Run { name: Text, color: Color, stitches: Count }

pub type Yarn {
  pub readonly runs: List<Run>,
  pub readonly sequence: List<Color>,  // The color of each stitch, once through the runs.
  edges: List<Int>,                    // Where the sequence starts, changes color and ends.
}
  claim 1 <= @sequence.size <= max_count
  claim @sequence == spelled_out(@runs)
  claim are_edges_of(@edges, @sequence)

pub table Problem | message: Str {
  one_color       | "the yarn needs at least two different colors"
  too_long        | "the colors add up to more than {max_count.with_commas()} stitches"
}

// Each run's color, once for each of its stitches.
pub spec fn spelled_out(runs: [Run]) -> [Color] {
  claim result.size == runs.sum(run => run.stitches)

  last = runs.last() else return []
  spelled_out(runs[..runs.size - 1]) + range_list(0, last.stitches).map(_ => last.color)
}

// Whether the edges span the sequence, and its color never changes between two of them.
spec fn are_edges_of(edges: [Int], sequence: [Color]) -> Bool {
  edges.first() == 0 and edges.last() == sequence.size and every next in 1..edges.size {
    (start, end) = (edges[next - 1], edges[next])
    0 <= start < end <= sequence.size
      and every position in start..end { sequence[position] == sequence[start] }
  }
}

pub fn Yarn.new(runs: [Run]) -> Yarn {
  claim succeeds
    == (runs.any(run => run.color != runs[0].color) and runs.sum(run => run.stitches) <= max_count)
  claim if succeeds { result.runs == runs }

  if runs.all(run => run.color == runs[0].color) { fail Problem.one_color }
  if runs.sum(run => Int(run.stitches)) > max_count { fail Problem.too_long }

  var sequence = List<Color>(), edges: List<Int> = [0]
  for run in runs {
    if sequence.last() == run.color { _ = edges.pop() }
    sequence.grow_by(run.stitches, run.color)
    edges.push(sequence.size)
  }

  Yarn { runs, sequence, edges }
}

// Returns the color of a stitch, where the yarn's first is at position 0.
pub fn Yarn.color_at(self, position: Int) -> Color {
  require position >= 0

  @sequence[position % @sequence.size]
}

// Returns where the run that has this stitch in it starts and ends. Neighboring runs of one color
// count as one, within the sequence.
pub fn Yarn.run_around(self, position: Int) -> (Int, Int) {
  require position >= 0
  claim 0 <= result.0 <= position < result.1
  claim every inside in result.0..result.1 { @color_at(inside) == @color_at(position) }

  offset = position % @sequence.size
  next = @edges.partition_point(edge => edge <= offset)
  (position - offset + @edges[next - 1], position - offset + @edges[next])
}

// The color of a stitch in a yarn that has no beginning or end.
pub spec fn Yarn.endless(self, position: Int) -> Color {
  @sequence[position.floor_mod(@sequence.size)]
}

// Whether the sequence is its first `period` stitches, a whole number of times over.
pub spec fn Yarn.repeats_every(self, period: Int) -> Bool {
  1 <= period <= @sequence.size
    and @sequence.size % period == 0
    and every position in 0..@sequence.size { @sequence[position] == @sequence[position % period] }
}

pub proof fn whole_repeats_apart(yarn: Yarn, period: Int, position: Int, repeats: Int) {
  require yarn.repeats_every(period)
  claim yarn.endless(position + repeats * period) == yarn.endless(position)
}
