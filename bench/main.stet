// Prints what each call costs on a few chips. On real hardware, the chip's work is what takes time.

import flashsettings { Change, Settings }
import random
import flashsettings/flash { Flash }
import flashsettings/simulated { Chip }

fn measure<E>(name: Str, calls: Int, edit chip: Chip, work: fn(edit Chip) fails E) fails E {
  before = chip.usage
  start = Clock.monotonic()
  work(edit chip)
  nanoseconds = (Clock.monotonic() - start).micros() * 1000
  columns = [
    nanoseconds,
    chip.usage.reads - before.reads,
    chip.usage.programs - before.programs,
    (chip.usage.erases - before.erases) * 1000,
  ].map(total => (F64(total) / F64(calls)).to_fixed(1).pad_start(14))

  Console.print("  {name.pad_end(22)}{columns.join("")}")
}

// The settings are Ints, and a count of none fills the chip with them.
fn run(sector_count: Int, sector_size: Int, setting_count: Int?, calls: Int) {
  var chip = Chip.new(sector_count, sector_size), rng = random.new(1)
  var settings = with Flash = edit chip { Settings.format() }
  count = setting_count else { settings.capacity() / 16 }
  var model = List.filled(count, 0)
  Console.print("{count} settings in {sector_count} sectors of {sector_size} bytes")
  measure("save a new setting", count, edit chip, (edit on) => with Flash = edit on {
    for key in 0..count { settings.save(u16(key), :int(0)) }
  })

  measure("save a change", calls, edit chip, (edit on) => with Flash = edit on {
    for _ in 0..calls {
      key = rng.below(count)
      model[key] += 1
      settings.save(u16(key), :int(model[key]))
    }
  })

  measure("save no change", calls, edit chip, (edit on) => with Flash = edit on {
    for _ in 0..calls {
      key = rng.below(count)
      settings.save(u16(key), :int(model[key]))
    }
  })

  measure("save the largest group", 4, edit chip, (edit on) => with Flash = edit on {
    for _ in 0..4 {
      settings.save_group(List.filled_by(min(count, settings.max_group_size() / 16), key => {
        model[key] += 1
        Change.set(u16(key), :int(model[key]))
      }))
    }
  })

  measure("start up", 20, edit chip, (edit on) => with Flash = edit on {
    for _ in 0..20 { settings = Settings.open() }
  })

  measure("read", calls, edit chip, (edit on) => with Flash = edit on {
    for _ in 0..calls {
      key = rng.below(count)
      if settings.get_int(u16(key)) != model[key] { panic("setting {key} has the wrong value") }
    }
  })

  measure("remove every key", 1, edit chip, (edit on) => with Flash = edit on {
    if settings.remove_range(0, 0xffff) != count { panic("not every setting was removed") }
  })
}

fn main() {
  headings: List<Str> = ["ns", "reads", "writes", "erases/1000"]
  Console.print("{"Per call".pad_end(24)}{headings.map(heading => heading.pad_start(14)).join("")}")
  run(4, 4096, 24, 100_000)
  run(4, 4096, none, 20_000)
  run(4, 128 * 1024, none, 10_000)
}
