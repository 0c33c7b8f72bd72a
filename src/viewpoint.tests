import ../tests/helpers/shorthand { at }

test "each refusal gives its reason, and the plane that's at fault" {
  (zero, up, edge) = (at(0.0, -0.0, 0.0), at(0.0, 0.0, 1.0), at(0.0, (-1.0).ldexp(49), 0.0))
  beyond = Position { ..edge, y: edge.y - 0.125 }
  odd = at(0.0, 0.0, each(F64.nan(), F64.infinity(), -F64.infinity()))
  sound = Plane { position: edge, direction: up }
  expect not Viewpoint.new(Eye { position: edge }, List.filled(16, sound), 0.5).is_plain()

  expect Viewpoint.new(Eye { position: odd }, [], 0.5) fails :eye_not_finite
  expect Viewpoint.new(Eye { position: beyond }, [], 0.5) fails :eye_too_far_out
  expect Viewpoint.new(Eye { position: zero, cutoff: odd.z }, [], 0.5) fails :bad_cutoff
  expect Viewpoint.new(Eye { position: zero, cutoff: -5e-324 }, [], 0.5) fails :bad_cutoff
  expect Viewpoint.new(none, List.filled(17, sound), 0.5) fails :too_many_planes
  for (plane, reason) in [
    (Plane { position: odd, direction: up }, BadCamera.plane_not_finite(1)),
    (Plane { position: zero, direction: odd }, BadCamera.plane_not_finite(1)),
    (Plane { position: beyond, direction: up }, BadCamera.plane_too_far_out(1)),
    (Plane { position: zero, direction: zero }, BadCamera.no_direction(1)),
  ] {
    expect Viewpoint.new(none, [sound, plane, plane], 0.5) fails found and found == reason
  }
}
