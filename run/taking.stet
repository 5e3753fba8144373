// Takes a run of photographs through focus, which tells a tilted lens from one that's only out of
// focus.

part of sharpness

// Takes photographs one at a time, in any order, and keeps none of their pixels.
pub type Run {
  pub readonly regions: List<Region>,
  pub readonly earlier: List<Earlier>,
  pub readonly limits: Limits,
  pub readonly max_tilt: MaxTilt,
  pub readonly exposures: List<Exposure>,
}
  // They're in order of position, and none is repeated.
  claim every i in 0..@exposures.size {
    every j in 0..i { @exposures[j].position < @exposures[i].position }
  }

  claim every exposure in @exposures {
    exposure.records.size == @regions.size
      and every at, record in exposure.records { record.region == @regions[at] }
  }

// What's kept of one photograph.
pub data Exposure { position: Position, records: List<Record> }

// Why a run didn't take a photograph.
pub type Refusal =
  | position_out_of_range(Int)
  // The photograph at that position had every region measured.
  | repeated_position(Position)
  | bad_photo(BadPhoto)
  // A retake has no fewer rejected regions than the old photograph, and doesn't read the same.
  | no_better(Position)

pub Refusal is Shown {
  fn text(self) -> Text {
    match self {
      :position_out_of_range(position) =>
        "position is {position}, but has to be from {-max_position} to {max_position}"
      :repeated_position(position) => "position {position} already has a photograph"
      :bad_photo(problem) => "{problem}"
      :no_better(position) => "position {position} needs a retake with fewer rejected regions"
    }
  }
}

// Starts a run, with its own copy of the regions and the earlier results.
export fn Run.new(regions: [Region], earlier: [Earlier], limits: Limits, max_tilt: MaxTilt) -> Run {
  claim never panics
  claim terminates
  claim result.regions == regions and result.earlier == earlier and result.limits == limits
  claim result.max_tilt == max_tilt and result.exposures.is_empty()

  Run { regions: regions.list(), earlier: earlier.list(), limits, max_tilt, exposures: [] }
}

// Measures a photograph that was taken at this position, in micrometers. If the one that's already
// there has a rejected region, this is a retake, and takes its place whole. A refusal leaves the
// run as it was.
export fn Run.add(edit self, position: Int, photo: Photo) fails Refusal {
  claim never panics
  claim terminates
  claim succeeds
    == (-1_000_000 <= position <= 1_000_000
      and photo.is_sound()
      and every exposure in old @exposures {
        if exposure.position == position {
          allows_retake(exposure.records, records_of(photo, @regions))
        }
      })

  claim if fails { identical(self, old self) }

  // A photograph in which every region was measured is never replaced.
  claim every exposure in old @exposures {
    if are_all_measured(exposure.records) {
      any kept in @exposures { identical(kept, exposure) }
    }
  }

  // One in which a region was rejected can always be replaced by one in which none is.
  claim if photo.is_sound() and are_all_measured(records_of(photo, @regions)) {
    every exposure in old @exposures {
      if exposure.position == position and not are_all_measured(exposure.records) { succeeds }
    }
  }

  // It keeps the records that the photograph would have alone, in place of any at that position,
  // and changes nothing else.
  claim identical(self, Run { ..old self, exposures: @exposures })
  claim if succeeds {
    any at, added in @exposures {
      added.position == position
        and identical(added.records, inspect(photo, @regions, @earlier, @limits).records)
        and if (old @exposures).get(at)?.position == position {
          identical(@exposures.without(at), (old @exposures).without(at))
        } else {
          identical(@exposures.without(at), old @exposures)
        }
    }
  }

  // A Position parameter would stop the call for a value out of range, and that loses the run.
  known = Position.of(position) else fail :position_out_of_range(position)
  at = @exposures.partition_point(exposure => exposure.position < known)
  is_used = @exposures.get(at)?.position == known
  if is_used and @exposures[at].rejections() == 0 { fail :repeated_position(known) }
  photo.check() catch problem { fail :bad_photo(problem) }

  taken = Exposure { position: known, records: records_of(photo, @regions) }
  if is_used {
    if not taken.may_replace(@exposures[at]) { fail :no_better(known) }
    @exposures[at] = taken
  } else {
    @exposures.insert(at, taken)
  }
}

// Explains why a run didn't take a photograph.
export fn describe_refusal(refusal: Refusal) -> Text { "{refusal}" }
