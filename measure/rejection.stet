// Why a region gave no measurement.

// The order here isn't the order of the checks, which checks.stet gives. It sets the numbers that
// a bench program sees and may have stored, so those have to stay. Add a new reason at the end, and
// widen the range in the C++ wrapper's describe_rejection.
pub type Rejection =
  | outside_photo
  | too_small
  | clipped
  | too_faint
  | no_room
  | ragged
  | too_close_to_axis
  | in_step_with_pixels
  | uneven_sides
  | sharpened
  | blemished
  | saturated

pub Rejection is Shown {
  fn text(self) -> Text {
    match self {
      :outside_photo => "the region isn't wholly inside the photograph"
      :too_small => "the region is too small"
      :clipped => "a pixel is at or beyond the black or the white level"
      :too_faint => "the edge is too faint, against the range or the noise"
      :no_room => "the edge or its blur comes too near the side of the region"
      :ragged => "the edge isn't one smooth line"
      :too_close_to_axis => "the edge is too close to a pixel axis"
      :in_step_with_pixels => "at this slope the rows repeat, and sample the edge too coarsely"
      :uneven_sides => "the sides aren't flat, from a second edge, uneven light or a wide haze"
      :sharpened => "the edge has more contrast than a lens can give"
      :blemished => "there's dust, a bad pixel, a stripe or another mark near the edge"
      :saturated => "the sensor saturates on the light side, below the white level"
    }
  }
}
