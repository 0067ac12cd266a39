import random
import ./order
import ./samples {
  all_plans, is_barred, line_of, live, locked, new_cell, off, random_site, site_of, tune, with_bars,
  with_random_bars,
}

test "each step is undone, last first" {
  site = site_of(2, [live(1), live(2), new_cell()], [(0, 1, 1), (0, 2, 1)])
  expect undo(site, [off(0), tune(1, 1), tune(0, 2), tune(2, 1)])
    == [off(2), off(0), tune(1, 2), tune(0, 1)]
}

test "a radio doesn't return to a barred channel, and nor does one that made room for it" {
  site = with_bars(site_of(3, [live(1), live(2), live(2)], [(0, 1, 1)]), [1])
  expect undo(site, [tune(2, 3), tune(1, 3), tune(0, 2)]) == [tune(2, 2)]
}

test "a radio doesn't return to a clash with one that never moved" {
  site = site_of(3, [locked(1), live(2), new_cell()], [(0, 1, 2)])
  expect undo(site, [tune(1, 3), tune(2, 1)]) == [off(2)]
}

test "of two radios that clashed and both moved, the later one returns" {
  site = site_of(3, [live(1), live(1)], [(0, 1, 1)])
  expect undo(site, [tune(0, 2), tune(1, 3)]) == [tune(1, 1)]
}

test "a radio returns if the one that it clashed with has to stay anyway" {
  site = with_bars(site_of(3, [live(1), live(1)], [(0, 1, 1)]), [], [[], [1]])
  expect undo(site, [tune(0, 2), tune(1, 3)]) == [tune(0, 1)]
}

test "no radio of a ring is switched off if the ring can't return" {
  site = with_bars(site_of(2, [live(1), live(2)], [(0, 1, 1)]), [], each([[1], []], [[], [2]]))
  expect undo(site, [off(0), tune(1, 1), tune(0, 2)]) == []
}

test "a radio is switched off if one that stays has taken its spare channel" {
  site = with_bars(site_of(4, [live(1), live(2), live(4)], [(0, 1, 1), (0, 2, 1)]), [4])
  expect undo(site, [tune(0, 3), tune(1, 1), tune(0, 2), tune(2, 3)])
    == [off(0), tune(1, 2), tune(0, 1)]
}

// Each cell's channel before the steps, and after each of them.
fn states(site: Site, steps: [Step]) -> List<List<Channel?>> {
  var now = site.cells.map(cell => cell.channel), all = List<List<Channel?>>()
  all.push(now)
  for step in steps {
    now[step.cell] = step.channel
    all.push(now)
  }

  all
}

// No live radio clashes, or is on a barred channel.
fn is_sound(site: Site, state: [Channel?]) -> Bool {
  for cell, channel in state {
    if channel is some(used) and is_barred(site, cell, used) { return false }
  }

  not site.pairs.any(pair => {
    state[pair.first] is some(one)
      and state[pair.second] is some(other)
      and (one - other).abs() < pair.gap
  })
}

// Whether any of the radios that aren't home could go there, alone or together.
fn could_more_return(site: Site, end: [Channel?]) -> Bool {
  var choices: List<List<Channel?>> = [[]]
  for index, cell in site.cells {
    choices = choices.flat_map(chosen => [chosen + [end[index]], chosen + [cell.channel]])
  }

  choices.any(choice => choice != end and is_sound(site, choice))
}

test "any plan of a small site is undone exactly, or else as far as the rules allow" {
  var rng = random.new(17), exact = 0, partial = 0
  for round in 0..6_000 {
    var site = random_site(edit rng, rng.between(2, 6), rng.between(2, 5))
    if round % 2 == 1 { site = with_random_bars(edit rng, site) }
    plans = all_plans(site)
    steps = order.working_order(site, rng.choice(plans) else continue)
    back = undo(site, steps)

    both = states(site, steps + back)
    (forward, backward) = (both[..steps.size + 1], both[steps.size..])
    expect backward.all(state => is_sound(site, state))
    expect back.all(undoing => steps.any(step => step.cell == undoing.cell))
    if is_sound(site, forward[0]) {
      expect backward == forward.reversed()
      exact += 1
      continue
    }

    end = backward[back.size]
    for index, cell in site.cells {
      if end[index] == cell.channel { continue }
      expect cell.channel is not none and back.all(step => step.cell != index)
    }

    expect not could_more_return(site, end)
    if back.any(step => step.channel is not none) { partial += 1 }
  }

  expect exact > 500 and partial > 500
}

// Each radio made room for the next, and the last left a barred channel.
test "a long chain that has to stay is settled quickly" {
  count = 50_000
  cells = List.filled_by(count, at => live(at + 1))
  line = line_of(count + 1, cells)
  steps = List.filled_by(count, at => tune(at, at + 2)).reversed()
  expect undo(line, steps).size == count
  expect undo(with_bars(line, [1]), steps) == []
}
