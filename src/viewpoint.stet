// A camera's eye and planes, as the caller gave them, and the reasons to refuse them.

import ./geometry { Position }
import ./grid { is_bounded_by, max_cell }
import ./planes { Plane }

pub const max_planes = 16

// A cube's apparent size is its width divided by its distance from this position. One that looks no
// larger than the cutoff is never split.
pub data Eye { position: Position, cutoff: F64 = 0.0 }

// Why an eye or some planes are refused. A number is the index of the first plane that's at fault.
pub type BadCamera =
  | eye_not_finite
  | eye_too_far_out
  | bad_cutoff
  | too_many_planes
  | plane_not_finite(Size)
  | plane_too_far_out(Size)
  | no_direction(Size)

BadCamera is Shown {
  fn text(self) -> Text {
    match self {
      :eye_not_finite => "the eye has a coordinate that isn't finite"
      :eye_too_far_out => "the eye is over 2^50 times the precision away from zero"
      :bad_cutoff => "the cutoff has to be finite, and 0 or more"
      :too_many_planes => "a view can have at most {max_planes} planes"
      :plane_not_finite(index) => "plane {index} has a number that isn't finite"
      :plane_too_far_out(index) => "plane {index} is over 2^50 times the precision away from zero"
      :no_direction(index) => "plane {index} has a direction of zero"
    }
  }
}

// An eye and some planes that have been checked.
pub type Viewpoint { pub readonly eye: Eye?, pub readonly planes: List<Plane> }

pub fn Viewpoint.new(eye: Eye?, planes: [Plane], precision: F64) -> Viewpoint fails BadCamera {
  (finite, limit) = (F64.max_value(), F64(max_cell) * precision)
  if eye is some(Eye { position, cutoff }) {
    if not is_bounded_by(position, finite) { fail :eye_not_finite }
    if not is_bounded_by(position, limit) { fail :eye_too_far_out }
    if not (0.0 <= cutoff <= finite) { fail :bad_cutoff }
  }

  if planes.size > max_planes { fail :too_many_planes }
  for index, Plane { position, direction } in planes {
    if not (is_bounded_by(position, finite) and is_bounded_by(direction, finite)) {
      fail :plane_not_finite(index)
    }

    if not is_bounded_by(position, limit) { fail :plane_too_far_out(index) }
    if is_bounded_by(direction, 0.0) { fail :no_direction(index) }
  }

  Viewpoint { eye, planes }
}

pub fn Viewpoint.plain() -> Viewpoint { Viewpoint { eye: none, planes: [] } }

// Whether there's neither an eye nor a plane.
pub fn Viewpoint.is_plain(self) -> Bool { @eye is none and @planes.is_empty() }
