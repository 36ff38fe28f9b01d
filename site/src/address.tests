import ./rules/cue_link { full_sheet }

test "an address is short, and has nothing that a chat message would break at" (sheet: Sheet) {
  for query in [link_to(99_999, sheet), link_to(99_999, full_sheet())].map(it => "{it}") {
    expect query.starts_with("?play=99999") and query.size - 1 <= 300
    expect query.bytes[1..].all(c => c is 'a'..='z' | 'A'..='Z' | '0'..='9' | '=' | '&')
  }
}
