// A list that's kept in flat pages, so that growing never copies more than one page's items, and
// shrinking gives memory back a page at a time.

const page_bits = 10
pub const page_size = 1 << page_bits

// The first page starts at this size and doubles, so that a short list stays small.
const least_capacity = 4

// The items fill the pages in order, with no gaps. `capacity` is how many they have room for.
pub type Pages<T: Owned> {
  pages: List<List<T>>,
  most_pages: Size = 0,  // The longest that `pages` has been since it last gave its memory back.
  pub readonly size: Size,
  pub readonly capacity: Size,
} where size <= capacity
  // The count of room describes the pages that are really there, and the items fill them in order.
  claim @pages.size == @capacity.ceil_div(page_size)
  claim is_a_capacity(@capacity)
  claim every page in 0..@pages.size {
    @pages[page].size == (@size - page * page_size).clamp(0, page_size)
  }
  claim every pub method except [at] {
    if (old self).is_snug() { @is_snug() }
  }

// Less than a page and a half is free, and a list that has grown uses over a quarter of its room.
pub spec fn Pages.is_snug(self) -> Bool {
  @capacity - @size < page_size + page_size / 2 and (@capacity <= 4 or @capacity < 4 * @size)
}

// The room is a number of whole pages, or a step on the way to the first.
spec fn is_a_capacity(room: Int) -> Bool {
  room % page_size == 0 or room is 4 | 8 | 16 | 32 | 64 | 128 | 256 | 512
}

// What the pages hold, as one list.
pub spec fn Pages.items(self) -> [T] {
  opaque

  claim result.size == @size
  claim every i in 0..@size {
    identical(result[i], @pages[i >> page_bits][i & (page_size - 1)])
  }

  range_list(0, @size).map(i => @pages[i >> page_bits][i & (page_size - 1)])
}

pub fn Pages.new() -> Pages<T> {
  claim result.size == 0 and result.is_snug()

  Pages { pages: [], size: 0, capacity: 0 }
}

pub fn Pages.page_count(self) -> Size { @pages.size }

pub fn Pages.at(self, index: Size) -> edit T { @pages[index >> page_bits][index & (page_size - 1)] }

pub inline fn Pages.prefetch(self, index: Size) {
  @pages[index >> page_bits].prefetch(index & (page_size - 1))
}

pub inline fn Pages.push(edit self, take item: T) {
  claim @size == old @size + 1
  claim identical(@items(), (old self).items() + [item])

  // Room that's free is used before more is requested, and a page is added only if all are full.
  claim if old @size < old @capacity { @capacity == old @capacity }
  claim @capacity <= old @capacity + page_size
  claim if @pages.size != old @pages.size {
    @pages.size == old @pages.size + 1 and every page in old @pages { page.size == page_size }
  }

  if @size == @capacity { @add_room() }

  // A page is given its room here, since a copy's pages come with none to spare.
  edit page = @pages[@size >> page_bits]
  page.reserve_exact(min(@capacity, page_size) - page.size)
  page.push(item)
  @size += 1
}

// Removes the last item.
pub inline fn Pages.pop(edit self) -> T {
  require @size > 0
  claim never panics
  claim @size == old @size - 1 and @capacity <= old @capacity
  claim identical((old self).items(), @items() + [result])

  @size -= 1
  item = @pages[@size >> page_bits].pop() else panic("the items fill the pages in order")
  if @has_too_much_room() { @release_room() }
  item
}

// Removes an item, and moves the last one into its place.
pub inline fn Pages.swap_remove(edit self, index: Size) -> T {
  require index < @size
  claim identical(result, (old self).items()[index])
  claim identical(@items(), (old self).items().swap_removed(index))

  last = @pop()
  if index == @size { last } else { replace(edit @at(index), last) }
}

fn Pages.add_room(edit self) {
  proved require @size == @capacity

  more = @capacity.clamp(least_capacity, page_size)
  if @capacity == 0 or @capacity >= page_size { @pages.push([]) }
  @most_pages = max(@most_pages, @pages.size)
  @capacity += more
}

// Some room is kept spare, so that pushing and popping at a page's edge doesn't keep allocating.
fn Pages.has_too_much_room(self) -> Bool {
  if @capacity > page_size {
    @capacity - @size >= page_size + page_size / 2
  } else {
    @capacity > least_capacity and @size <= @capacity / 4
  }
}

fn Pages.release_room(edit self) {
  proved require @has_too_much_room()

  if @capacity > page_size {
    _ = @pages.pop()
    @capacity -= page_size
    if @pages.size <= @most_pages / 4 {
      @pages.shrink_to_fit()
      @most_pages = @pages.size
    }
  } else {
    @capacity /= 2
    var smaller = List<T>()
    smaller.reserve_exact(@capacity)
    smaller.append(@pages[0].take())
    @pages[0] = smaller
  }
}
