// `seashell find` searches for borders, saves the closest and then lists them.
import io
import ./bands { thickness }
import ./command_line { Find }
import ./failure { Failure }
import ./field
import ./ppm { Palette }
import ./reading
import ./request { Request }
import ./saving
import ./search

pub fn run(options: Find) {
  // A search only adds files. None of these calls can replace or remove one.
  claim never uses files except [files.read, io.make_folders, io.save_new, io.sync, io.sync_parent]

  claim before saving.save(saved, _, _, _) {
    reading.measure(field.make(saved.plan, saved.drop))?.label() == options.texture
  }

  claim before saving.save(saved, palette, bands, _) {
    saved.plan.width == options.width
      and saved.plan.height + 2 * thickness(bands) == options.height
      and bands == options.bands.list
      and palette.pigment == options.pigment
      and palette.ground == options.ground
  }

  // With --whole, the field's top and bottom rows have no pixel in the listed tone.
  claim before saving.save(saved, _, _, _) {
    if field.make(saved.plan, saved.drop) returns grown {
      if options.whole {
        not grown.rows[0].has(saved.measured.tone.is_dark)
          and not grown.rows[grown.rows.size - 1].has(saved.measured.tone.is_dark)
      } else {
        grown == saved.plan.grow()
      }
    }
  }

  // Printing can end the program, as after `| head`, so it waits until every border is saved.
  claim before io.with_stdout(_) { has_saved_all() }
  claim never uses Console except [io.with_stdout]
  claim never uses Stdout except [io.with_stdout]
  claim if succeeds { has_saved_all() }

  Find { texture, size, darkness, width, straight, whole, .. } = options
  Find { pigment, ground, keep, seed, attempts, runs, .. } = options
  io.make_folders(options.out.path())  // A bad folder is reported before the long wait.

  height = options.height - 2 * thickness(options.bands.list)
  wanted = Request { texture, size, darkness, width, height, straight, whole }
  borders = search.find(wanted, search.Effort { seed, attempts, runs }, keep)
  if borders.is_empty() {
    advice = "Try another --size, a larger --width and --height, or more --attempts."
    fail Failure { problem: :no_border, message: "no run grew {texture.name}. {advice}" }
  }

  var listing = ""
  for place, found in borders {
    invariant every done in 0..place {
      any saving.save(saved, _, _, _) returned _ { identical(saved, borders[done]) }
    }

    name = saving.save(found, Palette { pigment, ground }, options.bands.list, options.out.path())
    listing.add("{name}.ppm: {found.measured.describe()}\n")
  }

  io.with_stdout(add => add(listing))

  if borders.size < keep {
    io.print_error("seashell: found only {borders.size} of {keep}. Try more --attempts.")
  }
}

spec fn has_saved_all() -> Bool {
  any search.find(_, _, _) returned picked {
    every found in picked {
      any saving.save(saved, _, _, _) returned _ { identical(saved, found) }
    }
  }
}
