import random
import ./frame { Unturned }
import ./test/helpers/geometry { circle }
import ./test/helpers/random_cameras { inverter_around_fold }

// The restart would hide a weaker Newton's method from the other tests, and it's far slower.
test "a real lens needs no restart, even next to the fold" (seed: Int) {
  var rng = random.new(seed)
  inverter = inverter_around_fold(edit rng, :slight) else return
  camera = inverter.calibration
  for part in [0.3, 0.9, 0.9999] {
    for ray in circle(inverter.fold_radius() * part, 11) {
      pixel = camera.distort(camera.to_pixel(ray))
      found = newton_from_center(inverter, pixel)
      expect answer_along(inverter, Unturned { inverter, camera }, found, pixel) is not none
    }
  }
}
