const block = Solid { material: :concrete, left: 0.0, top: 100.0, right: 200.0, bottom: 300.0 }

test "a point above a block is nearest to its top" {
  contact = block.contact(xy(50.0, 80.0))
  expect contact == Contact { point: xy(50.0, 100.0), normal: xy(0.0, -1.0), distance: 20.0 }
  expect contact.is_underfoot()
}

test "a point off a corner is measured from the corner" {
  contact = block.contact(xy(204.0, 97.0))
  expect contact.point == xy(200.0, 100.0) and contact.distance == 5.0
}

test "walls and ceilings can't be stood on" {
  expect not block.contact(xy(210.0, 150.0)).is_underfoot()
  expect not block.contact(xy(50.0, 310.0)).is_underfoot()
}

test "a point inside a block leaves by the nearest face" {
  expect block.contact(xy(195.0, 150.0)).distance == -5.0
  expect pushed_out([block], xy(195.0, 150.0), 15.0) == xy(215.0, 150.0)
}

test "a ball that's pushed out is clear of the block" (x: u8, y: u8) {
  expect clearance([block], pushed_out([block], xy(F64(x), F64(y)), 15.0)) > 14.999
}
