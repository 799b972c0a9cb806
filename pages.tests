// A run is long enough to cross a page's edge.
type Run = Int where 0 <= it <= 3 * page_size / 2
type Step = push(Run) | pop(Run) | swap_remove(u16)
type Steps = List<Step> where it.size <= 12

test "it behaves like a List, with little room to spare" (steps: Steps) {
  var pages = Pages<Int>.new(), model = List<Int>(), next = 0
  for step in steps {
    match step {
      :push(count) => for _ in 0..count {
        pages.push(next)
        model.push(next)
        next += 1
      }
      :pop(count) => for _ in 0..min(count, model.size) { expect model.pop() == pages.pop() }
      :swap_remove(pick) => if not model.is_empty() {
        index = Int(pick) % model.size
        expect pages.swap_remove(index) == model.swap_remove(index)
      }
    }

    expect List.filled_by(pages.size, index => pages.at(index)) == model
    expect pages.page_count() == pages.capacity.ceil_div(page_size)
    expect pages.capacity <= max(4, 4 * model.size)
    expect pages.capacity < model.size + 3 * page_size / 2
  }
}

test "going back and forth at any size doesn't keep changing the capacity" {
  var pages = Pages<Int>.new()
  for n in 0..3 * page_size {
    pages.push(n)
    capacity = pages.capacity
    _ = pages.pop()
    expect pages.capacity == capacity
    pages.push(n)
  }

  while pages.size > 0 {
    n = pages.pop()
    capacity = pages.capacity
    pages.push(n)
    expect pages.capacity == capacity
    _ = pages.pop()
  }

  expect pages.capacity == 4
}
