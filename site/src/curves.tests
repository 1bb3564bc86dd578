const corner = [vec(0.0, 0.0), vec(30.0, 0.0), vec(30.0, 10.0)]

expect length_of(corner) == 40.0
expect resample(corner, 3) == [vec(0.0, 0.0), vec(20.0, 0.0), vec(30.0, 10.0)]
expect resample([vec(5.0, 5.0), vec(5.0, 5.0)], 3) == [vec(5.0, 5.0); 3]
expect nearest_place(corner, vec(50.0, 5.0)) == 1.5
expect distance_to(corner, vec(-3.0, 4.0)) == 5.0
expect point_at(corner, 3.0) == vec(30.0, 20.0)
expect smooth(corner, 1) == [vec(0.0, 0.0), vec(22.5, 2.5), vec(30.0, 10.0)]
expect shortest(350.0.to_radians()).to_degrees().is_near(-10.0, 1e-9)

test "a curve through knots meets each of them" {
  curve = through(corner, 4)
  expect curve.size == 9
  expect [curve[0], curve[4], curve[8]] == corner
}
