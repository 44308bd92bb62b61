// The colors of each row and each turn, in the order that they're worked.
import colors { Color }
import ./bands { band_at }
import ./scarf { Scarf, shown, used_before }
import ./yarn { Count, Yarn }

// Neighboring stitches of one color, within a row or a turn.
pub data Stretch { color: Color, stitches: Count }

pub data WrittenRow { worked: List<Stretch>, turn: List<Stretch> }

pub fn written_row(scarf: Scarf, row: Int) -> WrittenRow {
  require row >= 0

  // The row and then its turn spell out the yarn, up to just where the next row starts.
  spec edge = used_before(scarf, row) + scarf.width
  claim spells(result.worked, scarf.yarn, used_before(scarf, row), edge)
  claim spells(result.turn, scarf.yarn, edge, used_before(scarf, row + 1))

  // Working it as it's written makes that row of the planned scarf.
  claim result.worked.sum(stretch => stretch.stitches) == scarf.width
  claim every done, color in stitches_of(result.worked) {
    color == shown(scarf, row, if row % 2 == 0 { done } else { scarf.width - 1 - done })
  }

  start = scarf.start(row)
  WrittenRow {
    worked: stretches(scarf.yarn, start, start + scarf.width),
    turn: stretches(scarf.yarn, start + scarf.width, start + scarf.stride(row)),
  }
}

fn stretches(yarn: Yarn, start: Int, end: Int) -> List<Stretch> {
  require 0 <= start <= end
  claim spells(result, yarn, start, end)

  var found = List<Stretch>(), position = start
  while position < end {
    invariant start <= position <= end and spells(found, yarn, start, position)
    invariant if position < end and found.last() is some(last) {
      last.color != yarn.endless(position)
    }

    band = band_at(yarn, position)
    stop = min(band.end, end)
    found.push(Stretch { color: band.color, stitches: stop - position })
    position = stop
  }

  found
}

// Whether the stretches are just this part of the yarn, with a change of color between each two.
spec fn spells(listed: [Stretch], yarn: Yarn, start: Int, end: Int) -> Bool {
  stitches_of(listed).size == end - start
    and (every done, color in stitches_of(listed) { color == yarn.endless(start + done) })
    and every next in 1..listed.size { listed[next - 1].color != listed[next].color }
}

spec fn stitches_of(listed: [Stretch]) -> [Color] {
  claim result.size == listed.sum(stretch => stretch.stitches)

  last = listed.last() else return []
  stitches_of(listed[..listed.size - 1]) + range_list(0, last.stitches).map(_ => last.color)
}
