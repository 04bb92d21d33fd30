fn limb_from(parent: Size?, end: Size) -> Limb {
  Limb {
    parent,
    end,
    tips: 1,
    bough: none,
    length: 1,
    angle: 0,
    crook: 0,
    base_radius: 1,
    tip_radius: 1,
  }
}

fn is_accepted(shape: [(Size?, Size)]) -> Bool {
  are_nested(shape.map(((parent, end)) => limb_from(parent, end)))
}

test "a fork is a tree, but a loop, a second trunk or a limb that outgrows its parent isn't" {
  expect is_accepted([(none, 3), (0, 2), (0, 3)])
  expect not is_accepted([])
  expect not is_accepted([(none, 3), (2, 3), (1, 3)])
  expect not is_accepted([(none, 2), (none, 2)])
  expect not is_accepted([(none, 3), (0, 2), (1, 3)])
  expect not is_accepted([(none, 2), (0, 1)])
}
