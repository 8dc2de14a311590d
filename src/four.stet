// Blocks and cells have four of everything.

pub fn map<T, U: Owned>(items: [T; 4], change: fn(T) -> U) -> [U; 4] {
  [change(items[0]), change(items[1]), change(items[2]), change(items[3])]
}

expect map([1, 2, 3, 4], number => number * 10) == [10, 20, 30, 40]
