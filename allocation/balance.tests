import ./search

fn roomy(cost: F64) -> Room { Room { cost, fewest: 1.0, most: 1e15 } }

fn is_close(found: [F64], expected: [F64]) -> Bool {
  found.size == expected.size
    and List.filled_by(found.size, i => found[i] / expected[i]).all(ratio => 0.999 < ratio < 1.001)
}

test "one goal gets Neyman's allocation, in any unit" {
  unit = each(1.0, 1e-200, 1e200)
  need = Need { loads: [unit, 9.0 * unit, 16.0 * unit], slack: 0.12 * unit }
  expect is_close(paces([roomy(1.0), roomy(1.0), roomy(4.0)], [need]), [100.0, 300.0, 200.0])
}

test "a goal that another one already meets has no say" {
  loose = Need { loads: [9.0, 1.0], slack: 0.5 }
  tight = Need { loads: [1.0, 9.0], slack: 0.04 }
  expect is_close(paces([roomy(1.0), roomy(1.0)], [loose, tight]), [100.0, 300.0])
}

test "goals that pull apart share the answers" {
  needs = [Need { loads: [9.0, 1.0], slack: 0.1 }, Need { loads: [1.0, 9.0], slack: 0.1 }]
  expect is_close(paces([roomy(1.0), roomy(1.0)], needs), [100.0, 100.0])
}

data Draw { costs: [u8; 2], loads: [[u8; 2]; 3], fewest: [u8; 2] }

// What it costs to follow these paces until every need is met.
fn cost_along(rooms: [Room], needs: [Need], mix: [F64]) -> F64 {
  level = search.first_where(level => needs.all(need => {
    var excess = 0.0
    for i, room in rooms {
      excess += need.loads[i] / (level * mix[i]).clamp(room.fewest, room.most)
        - need.loads[i] / room.most
    }

    excess <= need.slack
  }))

  [0, 1].sum(i => rooms[i].cost * (level * mix[i]).clamp(rooms[i].fewest, rooms[i].most))
}

test "no other mix of two groups is more than 1% cheaper" (draw: Draw) {
  rooms = [0, 1].map(i => {
    Room { cost: F64(draw.costs[i]) + 1.0, fewest: F64(draw.fewest[i]) + 1.0, most: 5000.0 }
  })

  needs = draw.loads.map(loads => Need { loads: loads.map(load => F64(load) + 1.0), slack: 0.005 })
  found = cost_along(rooms, needs, paces(rooms, needs))
  for step in -100..=100 {
    expect found <= 1.01 * cost_along(rooms, needs, [1.0, (F64(step) / 20.0).exp()])
  }
}

test "the mix for goals that are nearly alike is within 1% of the cheapest" {
  rooms = [13.0, 1.0].map(cost => Room { cost, fewest: 1.0, most: 5000.0 })
  loads: List<List<F64>> = [[119.0, 191.0], [126.0, 19.0], [141.0, 1.0]]
  needs = loads.map(each => Need { loads: each, slack: 0.005 })

  // Left to settle fully, the mix costs 60,117.
  expect cost_along(rooms, needs, paces(rooms, needs)) <= 1.01 * 60_117.0
}
