import system { FakeLog, FakeStdout }

test "startup gives up only what a repair can't keep" {
  (mask, name, message) =
    each((u8(0x01), "home", ""), (u8(0xff), "(not set)", "Some settings may have been lost\n"))
  var chip = Chip.new(2, 200), stdout = FakeStdout.new()
  with Console = edit stdout, Flash = edit chip {
    var settings = start_up()
    settings.save(boot_count, :int(1))
    settings.save(network_name, :text("home"))
  }

  chip.flip_bits(41, mask)
  with Console = edit stdout, Flash = edit chip {
    var settings = start_up()
    expect settings.get_int(boot_count) == 1 and text_of(edit settings, network_name) == name
  }

  expect stdout.out.utf8_lossy() == message
}

test "the network's name and password always match" {
  var stdout = FakeStdout.new()
  code = with Console = edit stdout, Log = FakeLog.new() { main() }
  expect code == 0
  expect stdout.out.utf8_lossy() == """
    Boot 1: (not set) / (not set)
      joined home
    Boot 2: home / home-secret
      the power failed while it was saving
    Boot 3: office / office-secret
      joined office
    Boot 4: office / office-secret
      the power failed while it was saving
    Boot 5: office / office-secret
      the power failed while it was saving
    Boot 5: office / office-secret
      sector 0 was being moved
      joined cafe
    Boot 6: cafe / cafe-secret
      joined home

    """
}
