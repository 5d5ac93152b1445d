part of phrase

// Where two texts meet, the last part of one runs into the first part of the other.
proof fn parts_meet(a: [u8], b: [u8]) {
  spec left = a.parts('{')
  spec right = b.parts('{')
  claim (a + b).parts('{') == left[..left.size - 1] + [left[left.size - 1] + right[0]] + right[1..]

  decreases a.size

  cut_is(a, '{')
  if a.cut('{') is (head, some(tail)) {
    parts_meet(tail, b)
    parts_join(head, '{', tail)
  } else if b.cut('{') is (head, some(tail)) {
    // `a` has no brace, so it's all in the first part.
    parts_join(a + head, '{', tail)
  }
}

proof fn name_is_unchanged(part: [u8], more: [u8], inserts: [Insert]) {
  require opens_a_name(part, inserts)
  claim opens_a_name(part + more, inserts)
  claim room_after_brace(part + more, inserts)
    == room_after_brace(part, inserts) + more.char_count()

  if part.cut('}') is (name, some(rest)) { cut_join(name, '}', rest + more) }
}

pub proof fn room_adds_up(a: [u8], b: [u8], inserts: [Insert]) {
  require has_known_length(a, inserts) and has_known_length(b, inserts)
  claim has_known_length(a + b, inserts)
  claim room(a + b, inserts) == room(a, inserts) + room(b, inserts)

  parts_meet(a, b)
  (left, right) = (a.parts('{'), b.parts('{'))
  if left.size > 1 {
    end = left.size - 1
    name_is_unchanged(left[end], right[0], inserts)
    prove (a + b).parts('{')[1..] == left[1..end] + [left[end] + right[0]] + right[1..]
  }
}

pub proof fn room_of_plain_text(text: [u8], inserts: [Insert]) {
  require not text.has('{')
  claim has_known_length(text, inserts) and room(text, inserts) == text.char_count()
}

pub spec fn have_room(values: [Value], inserts: [Insert]) -> Bool {
  every value in values {
    if room_for(value.name, inserts) is some(most) { value.text.char_count() <= most }
  }
}

proof fn parts_have_room(parts: [[u8]], values: [Value], inserts: [Insert]) {
  require have_room(values, inserts) and every part in parts { opens_a_name(part, inserts) }
  claim parts.flat_map(part => filled_after_brace(part, values)).char_count()
    <= parts.sum(part => room_after_brace(part, inserts))

  end = parts.last() else return
  prove filled_after_brace(end, values).char_count() <= room_after_brace(end, inserts)
  parts_have_room(parts[..parts.size - 1], values, inserts)
}

pub proof fn room_is_enough(template: [u8], values: [Value], inserts: [Insert]) {
  require has_known_length(template, inserts) and have_room(values, inserts)
  claim filled(template, values).char_count() <= room(template, inserts)

  parts_have_room(template.parts('{')[1..], values, inserts)
}

// Both have the name or neither does, and the first keeps no more room for it.
pub spec fn is_no_roomier(name: [u8], few: [Insert], many: [Insert]) -> Bool {
  if room_for(name, few) is some(less) {
    room_for(name, many) is some(more) and less <= more
  } else {
    room_for(name, many) is none
  }
}

pub proof fn less_room_takes_less(template: [u8], few: [Insert], many: [Insert]) {
  require every part in template.parts('{') { is_no_roomier(part.cut('}').0, few, many) }
  claim room(template, few) <= room(template, many)

  prove every part in template.parts('{')[1..] {
    room_after_brace(part, few) <= room_after_brace(part, many)
  }
}
