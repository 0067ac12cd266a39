// Open halls, where every cell is heard at one spot.
import random
import server/scenarios { CommandResult }
import /src/main { refusal, retune }

// Every one of these cells is heard at one spot, at -55.
fn retune_hall(cells: [Text], channels: Int, options: Str = "") -> CommandResult {
  rows = cells.map(cell => "hall,{cell.cut(',').0},-55\n").join("")
  retune(cells.join("\n"), "--channels {channels} {options}", "spot,cell,dbm\n{rows}")
}

// The radios r1, r2 and so on, 3 channels apart.
fn radios_from(first: Int, count: Size) -> List<Text> {
  List.filled_by(count, at => "r{at + 1},{first + 3 * at},")
}

test "a full hall gets a plan when all of its radios can move down by one" with scenarios {
  set_time_limit(120s)
  count = each(10, 15)
  top = 3 * count + 4
  printed = retune_hall(radios_from(2, count) + ["fixed,{top},yes", "new,,"], top).stdout
  expect printed.contains("\n{count + 1}. Switch on new cell new on channel ")
  expect printed.contains("\nNo radio has to be switched off.\n")
  expect printed.contains("\nRadios retuned                          {count}  ")
}

test "a hall with more cells than the band can hold has no plan" with scenarios {
  expect retune_hall(radios_from(1, 8) + ["new,,"], 24)
    == refusal(1, "there's no plan: making room for new needs more channels or fewer locks")
}

test "a hall has no plan if the channels that are left can't hold its cells" with scenarios {
  expect retune_hall(radios_from(1, 16) + ["new,,"], 50, "--bar 25-26") == refusal(
    1,
    "there's no plan: making room for new needs more channels, fewer locks or fewer bars",
  )
}

test "a spot's cells are refused just when the band is too small for them" with scenarios {
  set_time_limit(60s)
  var rng = random.new(15)
  for round in 0..60 {
    (count, gap) = (rng.between(2, 40), rng.between(1, 3))
    needed = (count - 1) * gap + 1
    var rows = List<Text>()
    for cell in 0..count {
      // Every third round, it's only at other spots that they're strong enough to need that gap.
      level = -90 + 10 * gap + rng.below(10)
      rows.push("hall,c{cell},{if round % 3 == 0 { -80 } else { level }}")
      if round % 3 == 0 {
        for other in 0..cell {
          rows.extend(["{other}-{cell},c{other},{level}", "{other}-{cell},c{cell},{level}"])
        }
      }
    }

    // These are heard in the hall too, but too weakly to interfere there.
    bystanders = rng.below(4)
    for cell in count..count + bystanders {
      rows.extend(["hall,c{cell},-81", "{cell},c{cell},-50"])
    }

    rng.shuffle(edit rows)
    survey = "spot,cell,dbm\n{rows.join("\n")}"
    cells = List.filled_by(count + bystanders, cell => "c{cell},,").join("\n")
    for effort in [1, 1_000_000] {
      result = retune(cells, "--channels {needed - 1} --effort {effort}", survey)
      expect result.exit_code == 1 and result.stdout == ""
    }

    expect retune(cells, "--channels {needed}", survey).exit_code == 0
  }
}

test "the first cell that doesn't fit is named, even if a spot is overcrowded too" with scenarios {
  survey = "spot,cell,dbm\n1,a,-50\n1,b,-50\n1,c,-50\n2,fixed,-50\n2,first,-50"
  expect retune("fixed,2,yes\nfirst,,\na,,\nb,,\nc,,", "--channels 4", survey)
    == refusal(1, "there's no plan: making room for first needs more channels or fewer locks")
}
