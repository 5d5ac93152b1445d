part of wording

proof fn parts_are_gsm(parts: [[u8]], values: [Value], inserts: [Insert]) {
  require are_gsm_or_forms_of(values, inserts)
  require every part in parts { is_gsm_after_brace(part, inserts) }
  claim is_gsm(parts.flat_map(part => filled_after_brace(part, values)))

  end = parts.last() else return
  if end.cut('}') is (name, some(rest))
      and values.first_where(value => value.name == name) is some(value) {
    gsm_adds_up(value.text, rest)
  }

  earlier = parts[..parts.size - 1]
  parts_are_gsm(earlier, values, inserts)
}

pub proof fn is_gsm_when_filled(template: [u8], values: [Value], inserts: [Insert]) {
  require is_gsm_template(template, inserts) and are_gsm_or_forms_of(values, inserts)
  claim is_gsm(filled(template, values))

  parts = template.parts('{')
  parts_are_gsm(parts[1..], values, inserts)
  gsm_adds_up(parts[0], parts[1..].flat_map(part => filled_after_brace(part, values)))
}
