import math { pi }
import vectors { vec3 }

test "each lens matches its textbook formula" {
  angle = each(0.0, 1e-9, 0.3, 1.0)
  (lens, radius) = each(
    (Lens.orthographic, angle.sin()),
    (Lens.perspective(3.0), 2.0 * angle.sin() / (3.0 - angle.cos())),
    (Lens.rectilinear, angle.tan()),
    (Lens.stereographic, 2.0 * (angle / 2.0).tan()),
  )

  expect lens.project(vec3(angle.sin(), 0.0, angle.cos())) is some(at)
    and at.x.is_near(radius, 1e-14)
  expect lens.angle_at(radius).is_near(angle, 1e-14)
}

test "the rim is where the horizon is drawn" {
  expect Lens.orthographic.angle_at(1.0) == pi / 2.0
  near = Lens.perspective(2.0)
  expect near.rim() is some(rim) and near.angle_at(rim).is_near(pi / 3.0, 1e-7)
  expect Lens.rectilinear.rim() is none and Lens.stereographic.rim() is none
}

test "a chart hides only what is straight behind" {
  expect Lens.stereographic.project(vec3(0.0, 0.0, -1.0)) is none
  expect Lens.stereographic.project(vec3(0.6, 0.0, -0.8)) is not none
}
