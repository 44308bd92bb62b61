// The colors of each row and each turn, in the order that they're worked.
import colors { Color }
import ./bands { band_at }
import ./checkpoints { checkpoint }
import ./scarf { Scarf, shown, used_before }
import ./yarn { Count, Yarn }

// Neighboring stitches of one color, within a row or a turn.
pub data Stretch { color: Color, stitches: Count }

pub data WrittenRow { worked: List<Stretch>, turn: List<Stretch> }

pub fn written_row(scarf: Scarf, row: Int) -> WrittenRow {
  require row >= 0

  // The row and then its turn spell out the yarn, up to just where the next row starts.
  spec edge = used_before(scarf, row) + scarf.width
  claim spells(result.worked, scarf.yarn, used_before(scarf, row), edge)
  claim spells(result.turn, scarf.yarn, edge, used_before(scarf, row + 1))

  // Working it as it's written makes that row of the planned scarf.
  claim result.worked.sum(stretch => stretch.stitches) == scarf.width
  claim every done, color in stitches_of(result.worked) {
    color == shown(scarf, row, if row % 2 == 0 { done } else { scarf.width - 1 - done })
  }

  start = scarf.start(row)
  WrittenRow {
    worked: stretches(scarf.yarn, start, start + scarf.width),
    turn: stretches(scarf.yarn, start + scarf.width, start + scarf.stride(row)),
  }
}

// A row ends on its checkpoint's color and count, less any stitches that came before the row.
pub proof fn ends_on_its_checkpoint(scarf: Scarf, row: Size) {
  claim if written_row(scarf, row) returns written {
    reading = checkpoint(scarf, row).on_track
    written.worked.last() is some(last)
      and last.color == reading.color
      and last.stitches == min(reading.number, scarf.width)
  }

  if written_row(scarf, row) returns written {
    end = used_before(scarf, row) + scarf.width
    last_stretch_is_whole(written.worked, scarf.yarn, end - scarf.width, end)

    // The checkpoint counts back to a change of color too, or else to the start of the yarn.
    if checkpoint(scarf, row) returns found {
      (color, first) = (found.on_track.color, end - found.on_track.number)
      prove first >= 0 and (first == 0 or scarf.yarn.endless(first - 1) != color)
      prove every position in first..end { scarf.yarn.endless(position) == color }
    }
  }
}

fn stretches(yarn: Yarn, start: Int, end: Int) -> List<Stretch> {
  require 0 <= start <= end
  claim spells(result, yarn, start, end)

  var found = List<Stretch>(), position = start
  while position < end {
    // What has been found spells out the yarn so far, and stops at a change of color.
    invariant start <= position <= end and spells(found, yarn, start, position)
    invariant if position < end and found.last() is some(last) {
      last.color != yarn.endless(position)
    }

    band = band_at(yarn, position)
    stop = min(band.end, end)
    found.push(Stretch { color: band.color, stitches: stop - position })
    position = stop
  }

  found
}

// Whether the stretches are just this part of the yarn, with a change of color between each two.
spec fn spells(listed: [Stretch], yarn: Yarn, start: Int, end: Int) -> Bool {
  stitches_of(listed).size == end - start
    and (every done, color in stitches_of(listed) { color == yarn.endless(start + done) })
    and every next in 1..listed.size { listed[next - 1].color != listed[next].color }
}

spec fn stitches_of(listed: [Stretch]) -> [Color] {
  claim result.size == listed.sum(stretch => stretch.stitches)

  last = listed.last() else return []
  stitches_of(listed[..listed.size - 1]) + range_list(0, last.stitches).map(_ => last.color)
}

// The last stretch reaches back to a change of color, or else to the start.
proof fn last_stretch_is_whole(listed: [Stretch], yarn: Yarn, start: Int, end: Int) {
  require spells(listed, yarn, start, end), start < end
  claim listed.last() is some(last)
    and last.stitches <= end - start
    and (every position in end - last.stitches..end { yarn.endless(position) == last.color })
    and (last.stitches == end - start or yarn.endless(end - last.stitches - 1) != last.color)
}
