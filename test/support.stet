// What the scripts in test/ and slow/ share.

import locality { LinkCount, Object, ObjectHeap }

pub fn check(holds: Bool, rule: Str) {
  if not holds { panic("broken: {rule}") }
}

// Adds an object whose bytes are a number.
pub fn add_numbered(edit heap: ObjectHeap, links: LinkCount, number: Int) -> Object {
  heap.allocate_with(links, u64(number).le_bytes())
}

pub fn number_of(heap: ObjectHeap, object: Object) -> Int { Int(heap.bytes(object).load_le64(0)) }
