// Terms for claims about lists, whether of costs, fills or funds.

pub spec fn is_rising(items: [Int]) -> Bool {
  every j in 0..items.size {
    every i in 0..j { items[i] < items[j] }
  }
}

pub spec fn has_no_repeats(items: [Size]) -> Bool {
  every j in 0..items.size {
    every i in 0..j { items[i] != items[j] }
  }
}
