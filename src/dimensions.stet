// The size of a convoy, and the largest size that a piece of paperwork allows.

pub type Thousandths = Decimal(3)
pub type Metres = Thousandths where it > 0
pub type Tonnes = Thousandths where it > 0

pub data Dimensions { length: Metres, width: Metres, height: Metres, weight: Tonnes }

// Room to spare in one dimension never makes up for another.
pub fn Dimensions.covers(self, convoy: Dimensions) -> Bool {
  convoy.length <= @length
    and convoy.width <= @width
    and convoy.height <= @height
    and convoy.weight <= @weight
}

test "a limit covers its own size, and not a millimetre or a kilogram more" {
  limit = Dimensions { length: 70, width: 4.5, height: 4.8, weight: 60 }
  expect limit.covers(limit)
  expect limit.covers(Dimensions { length: 1, width: 1, height: 1, weight: 1 })
  expect not limit.covers(Dimensions { ..limit, length: 70.001 })
  expect not limit.covers(Dimensions { ..limit, width: 4.501 })
  expect not limit.covers(Dimensions { ..limit, height: 4.801 })
  expect not limit.covers(Dimensions { ..limit, length: 1, weight: 60.001 })
}
