// What a save writes for each width, and what it then reports.
import colors { Color }
import io
import ./checkpoint_sheet { checkpoint_sheet }
import ./listing { Extent }
import ./report { describe_yarn }
import ./row_sheet { write_rows }
import ./scarf { Scarf, Stitch }
import ./swatch { write_ppm }
import ./tension { uneven_chart }
import ./trials { Percent, Trials }
import ./yarn { Count }

// What she asked to have in each width's files.
pub data Contents { extent: Extent, unevenness: Percent, has_written_rows: Bool }

table SavedFile | ending: Str {
  swatch        | ".ppm"
  uneven_swatch | "-uneven.ppm"
  checkpoints   | "-checkpoints.txt"
  written_rows  | "-rows.txt"
}

fn file_name(width: Count, file: SavedFile) -> Text { "width-{width}{file.ending}" }

fn file_path(folder: Path, width: Count, file: SavedFile) -> Path {
  "{folder}/{file_name(width, file)}"
}

// Returns the lines that tell her what was saved. A save that fails has none.
pub fn save(folder: Path, scarves: [Scarf], trials: Trials, contents: Contents) -> Text {
  claim before save_width(_, scarf, used, passed) {
    scarves.has(scarf) and used == trials and passed == contents
  }

  io.make_folders(folder)
  for scarf in scarves { save_width(folder, scarf, trials, contents) }

  var lines = "Saved the best {scarves.size} in {folder}.\n"
  for scarf in scarves {
    if not contents.has_written_rows and io.exists(file_path(folder, scarf.width, :written_rows)) {
      name = file_name(scarf.width, :written_rows)
      lines += "{name} is from an earlier save, and may not match. Add --written to replace it.\n"
    }
  }

  lines
}

fn save_width(folder: Path, scarf: Scarf, trials: Trials, contents: Contents) {
  claim before Scarf.chart(drawn, rows) { drawn == scarf and rows == contents.extent.rows }
  claim before write_ppm(_, stitch, _) { stitch == scarf.stitch }
  claim before checkpoint_sheet(counted, extent) { counted == scarf and extent == contents.extent }
  claim before write_rows(listed, extent, _) { listed == scarf and extent == contents.extent }
  claim before uneven_chart(drawn, rows, used, unevenness) {
    (drawn, rows, used, unevenness) == (scarf, contents.extent.rows, trials, contents.unevenness)
  }

  (width, extent) = (scarf.width, contents.extent)
  save_swatch(file_path(folder, width, :swatch), scarf.chart(extent.rows), scarf.stitch)
  save_swatch(
    file_path(folder, width, :uneven_swatch),
    uneven_chart(scarf, extent.rows, trials, contents.unevenness),
    scarf.stitch,
  )
  io.save(file_path(folder, width, :checkpoints), checkpoint_sheet(scarf, extent))
  if contents.has_written_rows {
    io.save_with(file_path(folder, width, :written_rows), add => {
      add("{describe_yarn(scarf.yarn, scarf.turns, scarf.stitch)}\n")
      write_rows(scarf, extent, add)
    })
  }
}

fn save_swatch(path: Path, chart: [List<Color>], stitch: Stitch) {
  io.save_with(path, add => write_ppm(chart, stitch, add))
}
