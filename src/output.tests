import system { FakeDisk }

with Fs, Disk, FileInfo, FileControl = FakeDisk.new()

test "a disk with no attributes has no access lists, but a list that can't be read isn't ignored" {
  io.make_folders("out")
  FileInfo.read_attributes.answer_next(:failed(:unsupported))
  expect not has_access_list("out")

  FileInfo.read_attributes.answer_next(:failed(each(:denied, :other)))
  expect has_access_list("out") fails io.Error { .. }
}
