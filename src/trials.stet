// The trial errors. Uneven tension makes a band last one stitch more or one fewer than it should.
// Nothing here knows about widths, so every width meets the same errors at the same places in the
// yarn.
part trial_yarn

import colors { Color }
import random
import ./bands { Band, band_at, repeating_bands }
import ./yarn { Yarn }

// How uneven the tension is: the share of bands that come out a stitch off.
pub type Percent = Int where 0 <= it <= 100

pub type Trials { first_band: Band, bands: List<Band>, seed: Int }
  claim @first_band.start < @first_band.end
  claim @bands.size >= 1 and every band in @bands { band.start < band.end }

pub fn Trials.new(yarn: Yarn, seed: Int) -> Trials {
  Trials { first_band: band_at(yarn, 0), bands: repeating_bands(yarn), seed }
}

// Returns one trial's yarn, with none of it worked yet. Trials come in pairs with opposite errors,
// so that the luck of the draw can't favor the widths that prefer a tight hand, or a loose one.
pub fn Trials.strand(self, trial: Int, unevenness: Percent) -> Strand {
  spec yarn = TrialYarn { trials: self, trial, unevenness }
  claim result.is_at(yarn, 0)

  Strand {
    bands: @bands,
    errors: random.stream(@seed, trial / 2),
    is_mirrored: trial % 2 == 1,
    unevenness,
    color: @first_band.color,
    stitches_left: @first_band.length(),
    progress: proof_only(Progress { yarn, band: 0, worked: 0 }),
  }
}

// A yarn that's being worked unevenly. Errors begin at its first change of color.
pub type Strand {
  bands: [Band],
  errors: random.Rng,
  is_mirrored: Bool,
  unevenness: Percent,
  next_band: Size = 0,
  stitches_left: Int,            // In the current band.
  pub readonly color: Color,     // Of the next stitch.
  pub readonly gained: Int = 0,  // Extra stitches, less missing ones, in the bands reached so far.
  progress: ProofOnly<Progress>,
}
  claim @bands == @progress.yarn.trials.bands and @unevenness == @progress.yarn.unevenness
  claim @is_mirrored == (@progress.yarn.trial % 2 == 1)
  claim @progress.yarn.holds(@progress.band, @progress.worked)
  claim @next_band == @progress.band % @bands.size
  claim @errors == @progress.yarn.errors_after(@progress.band)
  claim @color == @progress.yarn.planned(@progress.band).color
  claim @gained == @progress.yarn.gained_by(@progress.band)
  claim @stitches_left == @progress.yarn.end_of(@progress.band) - @progress.worked

pub fn Strand.work(edit self, stitches: Int) {
  require stitches >= 0

  spec yarn = (old @progress).yarn
  spec worked = (old @progress).worked + stitches
  claim @is_at(yarn, worked)

  spec var reached = @progress.band
  @stitches_left -= stitches
  while @stitches_left <= 0 {
    invariant reached >= 0 and @next_band == reached % @bands.size
    invariant @errors == yarn.errors_after(reached) and @gained == yarn.gained_by(reached)
    invariant @stitches_left == yarn.end_of(reached) - worked and yarn.end_of(reached - 1) <= worked

    band = @bands[@next_band]
    drawn = next_error(edit @errors, @unevenness)
    error = if @is_mirrored { -drawn } else { drawn }
    @color = band.color
    @stitches_left += band.length() + error
    @gained += error
    @next_band = if @next_band + 1 == @bands.size { 0 } else { @next_band + 1 }
    spec reached += 1
  }

  @progress = proof_only(Progress { yarn, band: reached, worked })
}

// There's one draw for each band, whatever the unevenness. So a more uneven trial has all the
// errors of a less uneven one, and some more.
fn next_error(edit errors: random.Rng, unevenness: Percent) -> Int {
  claim -1 <= result <= 1
  claim if unevenness == 0 { result == 0 }

  draw = errors.below(200)
  if draw < unevenness { -1 } else if draw >= 200 - unevenness { 1 } else { 0 }
}
