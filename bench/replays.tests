// The sums of the targets on the first day, and on the second.
fn daily_sums(scene: Scene) -> List<Int> {
  var basin = copy scene.first
  List.filled_by(2, _ => scene.readings.map(reading => basin.step(reading)).sum())
}

test "a day's targets add up to the known sums" {
  expect daily_sums(Scene.new(:day)) == [653_000, 651_500]
  expect daily_sums(Scene.new(:deadband)) == [652_984, 651_484]
  expect daily_sums(Scene.new(:trial)) == [508_902, 495_800]
}
