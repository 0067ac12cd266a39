import ./samples { live, site_of }
import ./site { Channel }

// Radios 0 and 1 trade channels, and radio 2 is in no ring.
test "a wait that can't help isn't tried on every channel of a huge band" {
  site = site_of(Int.max_value(), [live(1), live(2), live(7)], [(0, 1, 1), (1, 2, 1)])
  target: List<Channel?> = [2, 1, 8]
  var schedule = Schedule.new(site, target, [0, 1, 2])
  expect not find_wait(Change(site, target), edit schedule, 2, [0])
}
