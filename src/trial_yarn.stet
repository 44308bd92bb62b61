// Defines a trial's yarn for claims, with no mention of rows or widths. Its bands are numbered from
// 0, and that one has no error.
part of trials

pub data TrialYarn { trials: Trials, trial: Int, unevenness: Percent }

// How far along its yarn a strand is: the number of its current band, and the stitches worked.
spec data Progress { yarn: TrialYarn, band: Int, worked: Int }

// Whether the strand is this trial's yarn, with this many stitches worked.
pub spec fn Strand.is_at(self, yarn: TrialYarn, worked: Int) -> Bool {
  @progress.yarn == yarn and @progress.worked == worked
}

// Whether the stitch at this position is in a band of this color.
pub spec fn TrialYarn.has_color(self, position: Int, color: Color) -> Bool {
  any band: BandNumber {
    @holds(band.value, position) and @planned(band.value).color == color
  }
}

spec data BandNumber { value: Int }

spec fn TrialYarn.holds(self, band: Int, position: Int) -> Bool {
  band >= 0 and @end_of(band - 1) <= position < @end_of(band)
}

spec fn TrialYarn.planned(self, band: Int) -> Band {
  if band <= 0 { @trials.first_band } else { @trials.bands[(band - 1) % @trials.bands.size] }
}

spec fn TrialYarn.end_of(self, band: Int) -> Int {
  if band < 0 { return 0 }
  @end_of(band - 1) + @planned(band).end - @planned(band).start + @error_in(band)
}

spec fn TrialYarn.gained_by(self, band: Int) -> Int {
  if band <= 0 { 0 } else { @gained_by(band - 1) + @error_in(band) }
}

spec fn TrialYarn.error_in(self, band: Int) -> Int {
  if band <= 0 { return 0 }
  draw = draw_from(@errors_after(band - 1)).0
  error = if draw < @unevenness { -1 } else if 199 - draw < @unevenness { 1 } else { 0 }
  if @trial % 2 == 1 { -error } else { error }
}

spec fn TrialYarn.errors_after(self, band: Int) -> random.Rng {
  if band <= 0 { return random.stream(@trials.seed, @trial / 2) }
  draw_from(@errors_after(band - 1)).1
}

// Returns a draw, and the generator after it. A claim can't make a call that edits its argument.
fn draw_from(take errors: random.Rng) -> (Int, random.Rng) {
  draw = errors.below(200)
  (draw, errors)
}

pub proof fn shows_its_yarn(strand: Strand, yarn: TrialYarn, worked: Int) {
  require strand.is_at(yarn, worked)
  claim yarn.has_color(worked, strand.color)
}

// However it's divided into rows, a trial's yarn has the same color and errors at the same place.
pub proof fn rows_make_no_difference(a: Strand, b: Strand, yarn: TrialYarn, worked: Int) {
  require a.is_at(yarn, worked), b.is_at(yarn, worked)
  claim a.color == b.color and a.gained == b.gained

  ends_in_order(yarn, a.progress.band, b.progress.band - 1)
  ends_in_order(yarn, b.progress.band, a.progress.band - 1)
}

// A position has only one color, so `has_color` leaves a swatch no choice.
pub proof fn has_one_color(yarn: TrialYarn, position: Int, a: Color, b: Color) {
  require yarn.has_color(position, a), yarn.has_color(position, b)
  claim a == b

  prove every first: BandNumber {
    every second: BandNumber {
      if yarn.holds(first.value, position) and yarn.holds(second.value, position) {
        first.value == second.value
      }
    }
  } by {
    ends_in_order(yarn, first.value, second.value - 1)
    ends_in_order(yarn, second.value, first.value - 1)
  }
}

proof fn ends_in_order(yarn: TrialYarn, earlier: Int, later: Int) {
  claim if 0 <= earlier <= later { yarn.end_of(earlier) <= yarn.end_of(later) }
}
