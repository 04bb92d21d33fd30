fn limb_from(parent: Size?, end: Size) -> Limb {
  Limb {
    parent,
    end,
    tips: 1,
    bough: none,
    length: 1,
    angle: 0,
    crook: 0,
    base_radius: 1,
    tip_radius: 1,
  }
}

fn is_accepted(shape: [(Size?, Size)]) -> Bool {
  are_nested(shape.map(((parent, end)) => limb_from(parent, end)))
}

test "a fork is a tree, but a loop, a second trunk or a limb that outgrows its parent isn't" {
  expect is_accepted([(none, 3), (0, 2), (0, 3)])
  expect not is_accepted([])
  expect not is_accepted([(none, 3), (2, 3), (1, 3)])
  expect not is_accepted([(none, 2), (none, 2)])
  expect not is_accepted([(none, 3), (0, 2), (1, 3)])
  expect not is_accepted([(none, 2), (0, 1)])
}

test "a list of twigs can't be empty, or name a limb that's missing or on no bough" {
  limbs = [limb_from(none, 2), Limb { ..limb_from(0, 2), bough: 0 }]
  expect are_twigs([1], limbs, 1)
  expect not are_twigs([], limbs, 1)
  expect not are_twigs([1, 2], limbs, 1)
  expect not are_twigs([0, 1], limbs, 1)
  expect not are_twigs([1], limbs, 0)
}
