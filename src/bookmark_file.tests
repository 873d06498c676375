import system { FakeDisk }

with Fs, Disk, FileInfo, FileControl = FakeDisk.new()

test "an opened file that can't be renamed over is left alone, and a new one is started" {
  io.save("cast.md", "old")
  var file = BookmarkFile.adopting(read("cast.md"), "old")
  Disk.publish.answer_next(:failed(each(:busy, :read_only)))
  expect file.save("new") == "bookmarks.md"
  expect io.read_text("cast.md") == "old" and io.read_text("bookmarks.md") == "new"
}

test "after a full disk, the next save tries the opened file again" {
  io.save("cast.md", "old")
  var file = BookmarkFile.adopting(read("cast.md"), "old")
  Disk.write_at.answer_next(:failed(:full))
  expect file.save("new") fails io.Error { reason: :full, .. } and file.has_last_save_failed
  expect file.save("newer") == "cast.md" and io.read_text("cast.md") == "newer"
  expect not file.has_last_save_failed
}

test "an opened file is given up only once a new one has the bookmarks" {
  io.save("cast.md", "old")
  var file = BookmarkFile.adopting(read("cast.md"), "old")
  Disk.write_at.answer_next(:failed(:read_only))  // for the opened file
  Disk.write_at.answer_next(:failed(:full))       // for the new one
  expect file.save("new") fails io.Error { reason: :full, .. }
  expect file.save("newer") == "cast.md" and io.read_text("cast.md") == "newer"
}
