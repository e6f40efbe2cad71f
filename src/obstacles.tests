const denied = Obstacle.unreadable_folder(:denied)

fn Obstacles.scan_finds(edit self, obstacle: Obstacle?) -> Bool {
  @note_scan(if obstacle is some(found) { Map.of_pairs([("aft", found)]) } else { Map() })
}

test "what the watch found is gone after a scan misses it, and is forgotten after two" {
  var obstacles = Obstacles.new()
  obstacles.note_report("aft", :link)
  expect obstacles.list() == [("aft", :link)]
  expect obstacles.scan_finds(none)
  expect obstacles.list() == [] and obstacles.is_logged("aft", :link)
  expect not obstacles.scan_finds(none)
  expect not obstacles.is_logged("aft", :link)
}

test "what a scan found is forgotten as soon as another misses it" {
  var obstacles = Obstacles.new()
  expect not obstacles.scan_finds(:link)
  expect obstacles.is_logged("aft", :link) and not obstacles.is_logged("aft", denied)
  expect obstacles.scan_finds(none)
  expect not obstacles.is_logged("aft", :link)
}

test "if the watch finds one obstacle in another's place, the next scan may find either" {
  var obstacles = Obstacles.new()
  _ = obstacles.scan_finds(:link)
  for _ in 0..each(1, 2) { obstacles.note_report("aft", denied) }
  expect obstacles.list() == [("aft", denied)]
  expect obstacles.is_logged("aft", :link) and obstacles.is_logged("aft", denied)
  expect not obstacles.scan_finds(denied)
  expect not obstacles.is_logged("aft", :link)
}
