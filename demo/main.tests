import system { FakeDisk, FakeStdout }

with Fs, Disk, FileInfo, FileControl = FakeDisk.new()

test "the talk has a move, a change of backing and a shrunk slide" {
  set_time_limit(120s)
  var stdout = FakeStdout.new()
  code = with Console = edit stdout { main() }
  expect code == 0
  expect stdout.out.utf8_lossy().lines() == [
    "frame 0: bottom_left 178x200+0+340, backing dark_50, 0 pixels hidden",
    "frame 9: bottom_right 178x200+782+340, backing dark_50, 0 pixels hidden",
    "frame 12: bottom_right 178x200+782+340, backing light_50, 35600 pixels hidden",
    "frame 18: bottom_right 178x200+782+340, backing dark_50, 35600 pixels hidden",
    "frame 20: bottom_right 178x200+782+340, slide shrunk to 782x440+0+17, backing light_50, 0 pixels hidden",
  ]

  expect Fs.files.get("tmp/demo/full_page.bmp")?.size == 54 + 4 * 960 * 540
}
