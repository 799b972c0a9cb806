import sim

// A run is long enough to cross a page's edge.
type Run = Int where 0 <= it <= 3 * page_size / 2
type Step = push(Run) | pop(Run) | swap_remove(u16)
type Steps = List<Step> where it.size <= 12

test "it behaves like a List, with little room to spare" (steps: Steps) {
  var pages = Pages<Int>.new(), model = List<Int>(), next = 0
  for step in steps {
    match step {
      :push(count) => for _ in 0..count {
        pages.push(next)
        model.push(next)
        next += 1
      }
      :pop(count) => for _ in 0..min(count, model.size) { expect model.pop() == pages.pop() }
      :swap_remove(pick) => if not model.is_empty() {
        index = Int(pick) % model.size
        expect pages.swap_remove(index) == model.swap_remove(index)
      }
    }

    expect List.filled_by(pages.size, index => pages.at(index)) == model
    expect pages.page_count() == pages.capacity.ceil_div(page_size)
    expect pages.capacity <= max(4, 4 * model.size)
    expect pages.capacity < model.size + 3 * page_size / 2
  }
}

test "going back and forth at any size doesn't keep changing the capacity" {
  var pages = Pages<Int>.new()
  for n in 0..3 * page_size {
    pages.push(n)
    capacity = pages.capacity
    _ = pages.pop()
    expect pages.capacity == capacity
    pages.push(n)
  }

  while pages.size > 0 {
    n = pages.pop()
    capacity = pages.capacity
    pages.push(n)
    expect pages.capacity == capacity
    _ = pages.pop()
  }

  expect pages.capacity == 4
}

const int_bytes = 8
const list_bytes = 24

// Follows what the allocator has given each page, in bytes.
type Metered { pages: Pages<Int> = Pages.new(), given: List<Int> = [] }

fn Metered.page_bytes(self) -> Int { min(@pages.capacity, page_size) * int_bytes }

// The item's page ends up with just its room. A new page may lengthen the list of them too.
fn Metered.push(edit self) {
  page = @pages.size / page_size
  for_the_list = if page == @given.size { max(4, page) * list_bytes } else { 0 }
  requested = sim.bytes_allocated(() => @pages.push(0))
  @given.grow_to(@pages.page_count(), 0)
  expect 0 <= @given[page] + requested - @page_bytes() <= for_the_list
  @given[page] = @page_bytes()
}

// Only a smaller first page, or a shorter list of pages, needs anything new.
fn Metered.pop(edit self) {
  page_bytes = @page_bytes()
  requested = sim.bytes_allocated(() => { _ = @pages.pop() })
  if @page_bytes() < page_bytes {
    expect requested == @page_bytes()
    @given[0] = requested
  } else if @pages.page_count() < @given.size {
    expect requested <= 4 * list_bytes
    _ = @given.pop()
  } else {
    expect requested == 0
  }
}

// A copy has each page's items, and none of its free room.
fn Metered.copied(self) -> Metered {
  Metered { pages: copy @pages, given: @pages.pages.map(page => page.size * int_bytes) }
}

type Use = push(Run) | pop(Run) | go_on_with_a_copy
type Uses = List<Use> where it.size <= 8

test "the allocator is asked for just the room that's counted, even by a copy" (uses: Uses) {
  var metered = Metered {}
  for use in uses {
    match use {
      :push(count) => for _ in 0..count { metered.push() }
      :pop(count) => for _ in 0..min(count, metered.pages.size) { metered.pop() }
      :go_on_with_a_copy => metered = metered.copied()
    }
  }
}

// If it had kept a page, or the list of them, it would ask for less the second time.
test "a list that's been emptied has to ask for its room again" {
  count = each(page_size / 2, 64 * page_size)
  var pages = Pages<Int>.new()
  first = sim.bytes_allocated(() => {
    for n in 0..count { pages.push(n) }
  })

  while pages.size > 0 { _ = pages.pop() }
  second = sim.bytes_allocated(() => {
    for n in 0..count { pages.push(n) }
  })

  expect first - second <= 4 * int_bytes + 8 * list_bytes
}
