// The command line, and all reading and writing of files.
import cli
import io
import system
import ./bands { thickness }
import ./command_line { Command, Find, Grow }
import ./failure { Failure }
import ./field
import ./out_file
import ./ppm { Palette }
import ./recipe { Recipe }
import ./request { Request }
import ./saving
import ./search
import ./strip { Side, Strip }
import ./reading
import ./trim

// No command makes a picture of a run that went blank or solid.
claim before ppm.encode(picture, _) {
  any source: Recipe { trim.repeats(picture, source.grow()) and source.survives() }
}

// So that nothing gets round the claims on `saving.save`, a search writes and removes files nowhere
// else.
claim never uses files except [saving.save, grow, io.make_folders]

spec fn ends_in_json(name: [u8]) -> Bool {
  name is [.., '.', 'j' | 'J', 's' | 'S', 'o' | 'O', 'n' | 'N']
}

// This is the only call that can replace a file, and it's never given a recipe's name.
claim before io.save_or_print(out, _) {
  if out is some(path) { not ends_in_json(path.display().bytes) }
}

spec fn has_saved_all() -> Bool {
  any search.find(_, _, _) returned picked {
    every found in picked {
      any saving.save(saved, _, _, _) returned _ { identical(saved, found) }
    }
  }
}

fn find(options: Find) {
  // A search only adds files. None of these calls can replace or remove one.
  claim never uses files except [files.read, io.make_folders, io.save_new, io.sync, io.sync_parent]

  claim before saving.save(saved, _, _, _) {
    reading.measure(field.grow(saved.plan, saved.drop))?.label() == options.texture
  }

  claim before saving.save(saved, palette, bands, _) {
    saved.plan.width == options.width
      and saved.plan.height + 2 * thickness(bands) == options.height
      and bands == options.bands.list
      and palette.pigment == options.pigment
      and palette.ground == options.ground
  }

  // With --whole, the field's top and bottom rows have no pixel in the listed tone.
  claim before saving.save(saved, _, _, _) {
    if field.grow(saved.plan, saved.drop) returns grown {
      if options.whole {
        not grown.rows[0].has(saved.measured.is_dark)
          and not grown.rows[grown.rows.size - 1].has(saved.measured.is_dark)
      } else {
        grown == saved.plan.grow()
      }
    }
  }

  // Printing can end the program, as after `| head`, so it waits until every border is saved.
  claim before io.with_stdout(_) { has_saved_all() }
  claim never uses Console except [io.with_stdout]
  claim never uses Stdout except [io.with_stdout]
  claim if succeeds { has_saved_all() }

  Find { texture, size, darkness, width, straight, whole, .. } = options
  Find { pigment, ground, keep, seed, attempts, runs, .. } = options
  io.make_folders(options.out.path())  // A bad folder is reported before the long wait.

  height = options.height - 2 * thickness(options.bands.list)
  wanted = Request { texture, size, darkness, width, height, straight, whole }
  borders = search.find(wanted, search.Effort { seed, attempts, runs }, keep)
  if borders.is_empty() {
    advice = "Try another --size, a larger --width and --height, or more --attempts."
    fail Failure { problem: :no_border, message: "no run grew {texture.name}. {advice}" }
  }

  var listing = ""
  for place, found in borders {
    invariant every done in 0..place {
      any saving.save(saved, _, _, _) returned _ { identical(saved, borders[done]) }
    }

    name = saving.save(found, Palette { pigment, ground }, options.bands.list, options.out.path())
    listing.add("{name}.ppm: {found.measured.describe()}\n")
  }

  io.with_stdout(add => add(listing))

  if borders.size < keep {
    io.print_error("seashell: found only {borders.size} of {keep}. Try more --attempts.")
  }
}

fn lay_or_refuse(repeat: Strip, length: Side) -> Strip {
  trim.lay(repeat, length) else {
    reason = "--length {length} stops partway through the pattern, so the sides wouldn't join."
    advice = "Use a multiple of the recipe's width, {repeat.width}."
    fail Failure { problem: :bad_input, message: "{reason} {advice}" }
  }
}

fn grow(file: cli.File, options: Grow) {
  claim before ppm.encode(grown, palette) {
    any recipe.decode(_) returned read_back {
      palette == read_back.palette and read_back.survives() and match options.length {
        some(length) => grown.width == length and trim.repeats(grown, read_back.grow())
        none => grown == read_back.grow()
      }
    }
  }

  // A run is only refused if it went blank or solid.
  claim if fails Failure { problem: :no_border, .. } {
    any recipe.decode(_) returned read_back { not read_back.survives() }
  }

  // A refusal leaves the file at --out as it was.
  claim never uses files except [files.read, io.save_or_print]
  claim if fails Failure(_) { io.save_or_print never called }

  saved = recipe.decode(io.read(file.path())) catch e {
    fail Failure { problem: :bad_input, message: "can't read the recipe: {e}" }
  }

  var picture = saved.grow_or_discard() catch dud {
    fail Failure { problem: :no_border, message: "this recipe's run goes {dud.name}" }
  }

  if options.length is some(length) { picture = lay_or_refuse(picture, length) }

  if options.out.path() is some(out) { out_file.protect_recipes(file.path(), out) }

  io.save_or_print(options.out.path(), add => add(ppm.encode(picture, saved.palette)))
}

fn run(command: Command) {
  {
    match command {
      :find(options) => find(options)
      :grow(file, options) => grow(file, options)
    }
  } catch io.Error(e) {
    fail Failure { problem: :lost_output, message: "can't write: {e}" }
  }
}

fn main() -> u8 {
  command = cli.read<Command>("seashell") catch e { return cli.report(e) }
  run(command) catch e {
    return io.report(e.problem.exit_code, "seashell: {system.unquoted_line(e.message)}")
  }

  0
}
