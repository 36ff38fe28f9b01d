// An element that plays sound would go straight to the speakers, around the cap. Reading the source
// finds one on any screen, even a screen that no test visits.
const sources = embed "../"
const outer_page: [u8] = embed "../../index.html"

// Whether some source has such an element, as a tag or as a name to make one by. A frame counts,
// since it can hold a recording.
fn names_a_player(source: [u8]) -> Bool {
  lowered = source.lower_ascii()
  ["audio", "video", "iframe"].any(
    tag => lowered.contains("<{tag}") or lowered.contains("\"{tag}\"")
  )
}

expect names_a_player(`if is_over { <audio autoplay src="applause.wav"></audio> }`)
expect names_a_player("<VIDEO controls>") and names_a_player(`document.create_element("audio")`)
expect not names_a_player("import ./audio/output")

test "no screen has an element that could play sound around the cap" {
  var searched = List<Text>(), players = List<Text>()
  for (name, source) in sources {
    if not name.ends_with(".stet") { continue }
    searched.push(name)
    if names_a_player(source) { players.push(name) }
  }

  expect searched.has("app.stet") and searched.has("views/help.stet")
  expect players == [] and not names_a_player(outer_page)
}
