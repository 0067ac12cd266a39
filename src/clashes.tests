import random
import ./samples { is_barred, live, random_site, site_of, with_random_bars }

test "the radio that's in every clash is the one that goes, though it's listed first" {
  star = site_of(2, List.filled(4, live(1)), [(0, 1, 1), (0, 2, 1), (0, 3, 1)])
  expect radios_kept_at_home(star) == [false, true, true, true]
}

test "a radio stays just if it's locked, or its channel is allowed and clear of those that stay" {
  var rng = random.new(31)
  for _ in 0..2_000 {
    free = random_site(edit rng, rng.between(0, 12), rng.between(1, 5))
    site = with_random_bars(edit rng, free)
    stays = radios_kept_at_home(site)
    kept =
      List.filled_by(stays.size, cell => if stays[cell] { site.cells[cell].channel } else { none })
    for index, cell in site.cells {
      may_stay = cell.channel is some(home)
        and not is_barred(site, index, home)
        and site.is_clear(index, home, kept)
      expect stays[index] == (cell.is_locked or may_stay)
    }
  }
}
