data Shape { links: u8, byte_words: u8 }

// Adds objects from address 0, and returns the outline and where they end.
fn outline_of(shapes: [Shape]) -> (Outline, Size) {
  var outline = Outline.new(0), end = 0
  for shape in shapes {
    start = end
    end += 1 + Int(shape.links) + shape.byte_words
    outline.grow_to(end)
    outline.add_object(start, shape.links)
  }

  (outline, end)
}

fn Outline.is_set(self, at: Int) -> Bool { ((@bytes[at / 8] >> (at % 8)) & 1) == 1 }

test "exactly the headers and links are set" (shapes: List<Shape>) {
  (outline, _) = outline_of(shapes)
  expected = shapes.flat_map(shape => {
    List.filled(1 + Int(shape.links), true) + List.filled(shape.byte_words, false)
  })

  for at in 0..outline.bytes.size * 8 { expect outline.is_set(at) == (expected.get(at) == true) }
}

test "a small leaf's size is shown, and no size that's shown is wrong" {
  before = Shape { links: 0, byte_words: u8(each(0..8)) }
  byte_words = u8(each(0..70))
  (outline, _) = outline_of([before, Shape { links: 0, byte_words }, before])
  size = outline.leaf_size(1 + before.byte_words)
  expect size == 1 + Int(byte_words) or (size is none and not 1 <= byte_words <= 55)
}
