// Why counting original plates comes to the same as counting dishes.
part of totals

pub proof fn sales_are_the_plates(
  past: History,
  rule: clears.Rule,
  menu: Targets?,
  name: Text,
  cell: Cell,
) {
  require cell.column is :sold
  claim plate_total(past, rule, menu, name, cell) == sales(past, name, cell)

  count_by_dish(past, past.dishes.size, name, cell)
}

// Whether the plate is the original of one of the first `dishes` dishes, and a sale in this cell.
spec fn sells_one_of(past: History, dishes: Int, id: PlateId, name: Text, cell: Cell) -> Bool {
  past.plates.get(Int(id)) is some(plate)
    and not plate.is_remake
    and Int(plate.dish) < dishes
    and is_sale(past, past.dishes[plate.dish], name, cell)
}

spec fn is_original(past: History, id: PlateId, dish: Int) -> Bool {
  past.plates.get(Int(id)) is some(plate) and Int(plate.dish) == dish and not plate.is_remake
}

proof fn count_by_dish(past: History, dishes: Int, name: Text, cell: Cell) {
  require 0 <= dishes <= past.dishes.size
  decreases dishes
  claim past.all_plates().sum(id => Int(sells_one_of(past, dishes, id, name, cell)))
    == past.dishes[..dishes].count(dish => is_sale(past, dish, name, cell))

  if dishes > 0 {
    count_by_dish(past, dishes - 1, name, cell)
    one_more_dish(past, past.all_plates(), dishes - 1, name, cell)
    has_one_original(past, dishes - 1)
  }
}

proof fn one_more_dish(past: History, ids: [PlateId], dish: Int, name: Text, cell: Cell) {
  require 0 <= dish < past.dishes.size
  claim ids.sum(id => Int(sells_one_of(past, dish + 1, id, name, cell)))
    == ids.sum(id => Int(sells_one_of(past, dish, id, name, cell)))
      + if is_sale(past, past.dishes[dish], name, cell) {
        ids.count(id => is_original(past, id, dish))
      } else {
        0
      }
}

proof fn has_one_original(past: History, dish: Int) {
  require 0 <= dish < past.dishes.size
  claim past.all_plates().count(id => is_original(past, id, dish)) == 1

  prove past.plates.count(plate => Int(plate.dish) == dish and not plate.is_remake) == 1

  if past.plates.find_where(plate => Int(plate.dish) == dish and not plate.is_remake) is some(at) {
    only_one(past.plates, at, plate => Int(plate.dish) == dish and not plate.is_remake)
    original = PlateId(at)
    prove past.all_plates().count_of(original) == 1
  }
}

proof fn only_one<T: Exact>(items: [T], at: Int, test: fn(T) -> Bool) {
  require 0 <= at < items.size, test(items[at]), items.count(test) == 1
  claim every other, item in items { other == at or not test(item) }
}
