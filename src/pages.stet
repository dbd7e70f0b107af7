// Writes a long text as pages, which all cores fill while the ones before them are being written.
import parallel

// A buffer that's used for one page after another. Its bytes are kept, so that they're zeroed once.
pub data Page { bytes: List<u8> = [], size: Size = 0 }

pub inline fn Page.make_room(edit self, size: Size) {
  if size > @bytes.size { @bytes.grow_to(size + size / 16, 0) }
}

pub fn Page.add(edit self, bytes: [u8]) {
  @make_room(@size + bytes.size)
  @bytes[@size..@size + bytes.size].copy_from(bytes)
  @size += bytes.size
}

// Calls `add` with each of `count` pages in order, after `fill(number, edit page)` has filled it.
// It fills `at_once` of them at a time.
pub inline fn write<E>(
  count: Size,
  at_once: Size,
  fill: pure fn(Int, edit Page),
  add: nonblocking fn([u8]) fails E,
) {
  if count == 1 {  // That isn't worth starting threads for.
    var page = Page {}
    fill(0, edit page)
    add(page.bytes[..page.size])
    return
  }

  var filled = List<Page>(), spare = List<Page>()
  for first in 0..count by at_once {
    spare.truncate(count - first)
    spare.grow_to(min(at_once, count - first), Page {})
    _ = parallel.both_complete(
      () => for page in filled { add(page.bytes[..page.size]) },
      () => spare.parallel_each((k, edit page) => {
        // Pages in a list share cache lines, so each is filled on its core's own stack.
        var own = Page { bytes: page.bytes.take() }
        fill(first + k, edit own)
        page = own
      }),
    )
    swap(edit filled, edit spare)
  }

  for page in filled { add(page.bytes[..page.size]) }
}
