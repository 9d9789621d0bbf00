import shading { vec2 }
import ./draft { Breeze }
import ./hand { Touch }
import ./test_helpers/worlds { study_world }

fn tally_of(world: World) -> Tally { await Count(world).read() }

test "the fire isn't out before it's lit, or while it glows, and then the tally matches the cells" {
  set_time_limit(120s)
  var world = study_world(:blank, room: vec2(87, 87))
  expect tally_of(world) == Tally { is_out: false, char_percent: 0, fresh_percent: 100 }
  expect await world.sheet.count_used().read() == 0

  world.touch(Touch { at: vec2(10, 10), tool: :drill, is_pressed: true })
  while not world.sheet.cells().any(here => here.is_char()) { world.tick(Breeze {}) }
  world.touch(Touch { at: vec2(10, 10), tool: :drill, is_pressed: false })
  while world.sheet.cells().any(here => here.glow > 0) {
    cells = world.sheet.cells()
    char = F64(cells.count(here => here.fuel < 500 and here.glow == 0)) / F64(cells.size)
    fresh = F64(cells.count(here => here.oxygen > 32_768)) / F64(cells.size)
    tally = tally_of(world)
    expect not tally.is_out
    expect (F64(tally.char_percent) - char * 100).abs() <= 0.5
    expect (F64(tally.fresh_percent) - fresh * 100).abs() <= 0.5
    world.tick(Breeze {})
  }

  expect tally_of(world).is_out and tally_of(world).char_percent > 10

  // It isn't out while the attendant still has an ember to light.
  world.light(vec2(0.9, 0.9))
  expect not tally_of(world).is_out
}
