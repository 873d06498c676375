// The form that describes an empire.
import system { FakeDisk }
import ./harness { clear, screen_after }

with Fs, Disk, FileInfo, FileControl = FakeDisk.new()

test "the form starts with a sample, and Enter accepts what's typed" {
  expect screen_after("").contains("Vessari, Orrow")
  expect screen_after("\r").contains("Empire of Woramfen")
  expect not screen_after("{clear}moon\r").contains("Woramfen")
}

test "on a short screen, the form scrolls to the field that has the focus" {
  expect screen_after("\t\t", rows: 12).contains("farmer, weaver")
}

test "a form that's refused says why" {
  expect screen_after("\t{clear}\r").contains("Name from 1 to 10 peoples")
}

test "n returns to the form, and Esc comes back from it" {
  expect screen_after("\r\rn").contains("A CENSUS OF NOWHERE")
  expect screen_after("\r\rn{clear}moon\x1b") == screen_after("\r\r")
}
