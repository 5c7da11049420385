import ./samples { sample_setting }

test "the boats drift a place each turn, one way or the other, and you stay put" {
  mirrored = Setting { ..sample_setting, is_mirrored: true }
  noi = Boat.seller(:noi)
  expect sample_setting.position(noi, 1) == Point { x: 800, y: 474 }
  expect mirrored.position(noi, 1) == Point { x: 400, y: 474 }
  expect mirrored.position(noi, 12) == Point { x: 600, y: 478 }
  expect mirrored.position(:you, 7) == Point { x: 600, y: 650 }
}

test "a coin sinks halfway between the boats" {
  expect sample_setting.midway(:you, :seller(:noi), 1) == 700
  expect sample_setting.midway(:seller(:heng), :seller(:noi), 1) == 600
}
