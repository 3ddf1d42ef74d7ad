import system { FakeLog, FakeStdout }

test "the network's name and password always match" {
  var stdout = FakeStdout.new()
  code = with Console = edit stdout, Log = FakeLog.new() { main() }
  expect code == 0
  expect stdout.out.utf8_lossy() == """
    Boot 1: (not set) / (not set)
      joined home
    Boot 2: home / home-secret
      the power failed while it was saving
    Boot 3: office / office-secret
      joined office
    Boot 4: office / office-secret
      the power failed while it was saving
    Boot 5: office / office-secret
      the power failed while it was saving
    Boot 5: office / office-secret
      sector 0 was being moved
      joined cafe
    Boot 6: cafe / cafe-secret
      joined home

    """
}
