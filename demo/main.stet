// A device that counts its boots and changes its Wi-Fi network, on a chip whose power keeps
// failing. The network's name and password are one group, so they always match.

import flashsettings { Settings, Unusable }
import flashsettings/flash { ChipFailed, Flash }
import flashsettings/simulated { Chip }

// A key stays with its setting for good, since chips in the field hold it.
const boot_count = 0
const network_name = 1
const network_password = 2

// A repair that loses nothing comes first, and only a chip with no sign of settings is formatted.
fn start_up() -> Settings {
  (Settings.repair() catch Unusable.unformatted { Settings.format() }) catch Unusable.damaged {
    Console.print("Some settings may have been lost")
    Settings.repair(allow_loss: true)
  }
}

fn text_of(edit settings: Settings, key: u16) -> Text {
  var buffer = [u8(0); 32]
  size = settings.get_text(key, edit buffer) else return "(not set)"
  buffer[..size].utf8_lossy()
}

fn run_device(new_network: Str) {
  var settings = start_up()
  boots = (settings.get_int(boot_count) else 0) + 1
  name = text_of(edit settings, network_name)
  Console.print("Boot {boots}: {name} / {text_of(edit settings, network_password)}")
  if settings.interrupted_move() is some(sector) {
    Console.print("  sector {sector} was being moved")
  }

  settings.save(boot_count, :int(boots))
  settings.save_group([
    :set(network_name, :text(new_network)),
    :set(network_password, :text("{new_network}-secret")),
  ])

  Console.print("  joined {new_network}")
}

fn main() {
  var chip = Chip.new(sector_count: 2, sector_size: 200)

  // Each number is how many writes and erases finish before the power fails.
  plan: List<(Str, Size?)> = [
    ("home", none),
    ("office", 7),
    ("office", none),
    ("cafe", 4),
    ("cafe", 2),
    ("cafe", none),
    ("home", none),
  ]

  for (network, operations) in plan {
    chip.restore_power()
    if operations is some(count) { chip.cut_power_after(count) }
    with Flash = edit chip {
      run_device(network) catch ChipFailed {} {
        Console.print("  the power failed while it was saving")
      }
    }
  }
}
