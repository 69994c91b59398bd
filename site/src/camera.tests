fn framed(subjects: [Vector]) -> Camera {
  Camera.framing(subjects, Vector(800.0, 600.0), Vector(100.0, 100.0), Vector(400.0, 400.0))
}

test "a lone subject is centered, and the view is no closer than its least" {
  camera = framed([Vector(30.0, 70.0)])
  expect camera.pixel_of(Vector(30.0, 70.0)) == Vector(400.0, 300.0)
  expect camera.scale == 1.5
}

test "the camera pulls back until distant subjects fit" {
  camera = framed([Vector(0.0, 1000.0), Vector(200.0, 0.0)])
  expect camera.pixel_of(Vector(200.0, 0.0)) == Vector(450.0, 50.0)
  expect camera.pixel_of(Vector(0.0, 1000.0)) == Vector(350.0, 550.0)
}
