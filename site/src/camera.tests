fn framed(subjects: [Vector]) -> Camera {
  Camera.framing(subjects, Vector(800.0, 600.0), Vector(100.0, 100.0), Vector(400.0, 400.0))
}

test "a lone subject is centered, and the view is no closer than its least" {
  camera = framed([Vector(30.0, 70.0)])
  expect camera.pixel_of(Vector(30.0, 70.0)) == Vector(400.0, 300.0)
  expect camera.scale == 1.5
}

test "the camera pulls back until distant subjects fit" {
  camera = framed([Vector(0.0, 1000.0), Vector(200.0, 0.0)])
  expect camera.pixel_of(Vector(200.0, 0.0)) == Vector(450.0, 50.0)
  expect camera.pixel_of(Vector(0.0, 1000.0)) == Vector(350.0, 550.0)
}

// This view is 800 by 600 pixels, at 1.5 to a meter, and the top 100 are covered.
test "a marker is at the clear edge that's toward its place, if that's out of view" {
  camera = framed([Vector(0.0, 0.0)])
  for place in [Vector(0.0, 0.0), Vector(266.0, -199.0), Vector(-266.0, 199.0)] {
    expect camera.marker_for(place, 100.0) is none
  }

  for (place, at, way) in [
    (Vector(0.0, 201.0), Vector(400.0, 570.0), Vector(0.0, 1.0)),
    (Vector(0.0, -900.0), Vector(400.0, 130.0), Vector(0.0, -1.0)),
    (Vector(-1200.0, 100.0 / 3.0), Vector(30.0, 350.0), Vector(-1.0, 0.0)),
    (Vector(600.0, 2500.0 / 3.0), Vector(565.0, 570.0), Vector(0.6, 0.8)),
  ] {
    marker = camera.marker_for(place, 100.0) else panic("no marker")
    expect (marker.at - at).length() < 0.001 and (marker.way - way).length() < 0.001
  }
}
