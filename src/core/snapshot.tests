import ./heaps { heap_of }

test "pinned objects are kept apart from the rest, and found beside them" {
  heap = heap_of([
    (40, 50, 4, 0, false),
    (0, 10, 1, 0, true),
    (10, 20, 1, 0, false),
    (20, 30, 2, 0, false),
    (32, 40, 2, 0, true),
    (50, 60, 4, 0, true),
  ])

  expect heap.unpinned.map(object => object.start) == [10, 20, 40]
  expect heap.pinned.map(object => object.start) == [0, 32, 50]
  expect [0, 1, 2].map(i => heap.pin_before(i)?.start) == [some(0), none, some(32)]
  expect [0, 1, 2].map(i => heap.pin_after(i)?.start) == [none, some(32), some(50)]
  expect [0, 1, 2].map(i => heap.clashes_with_pin(i)) == [true, false, true]
  expect Snapshot(heap.into_objects()) == heap
}

test "pinned objects are refused if they overlap, or only a retag could mend them" {
  expect heap_of([(0, 9, 1, 0, true), (8, 16, 2, 0, each(true, false))]) fails Invalid {
    message: "the objects at 0x0 and 0x8 overlap",
  }

  expect heap_of([(0, 8, 1, 0, true), (8, 16, 0, 0, true)]) fails Invalid {
    message: "the pinned object at 0x8 has the reserved tag 0",
  }

  expect heap_of([(8, 16, 1, 0, true), (0, 8, 1, 0, true)]) fails Invalid {
    message: "the pinned objects at 0x0 and 0x8 are adjacent and share a tag",
  }

  expect heap_of([(0, 8, 1, 0, true), (9, 16, 1, 0, true), (16, 24, 2, 0, true)]).pinned.size == 3
}
