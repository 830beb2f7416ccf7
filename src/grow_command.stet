// `seashell grow` makes a picture again from its recipe, and writes it to `--out`.
import cli
import io
import ./command_line { Grow }
import ./failure { Failure }
import ./out_file
import ./ppm
import ./recipe
import ./strip { Side, Strip }
import ./trim

pub fn run(file: cli.File, options: Grow) {
  // A refusal leaves the file at --out as it was.
  claim never uses files except [files.read, io.save_or_print]
  claim if fails Failure(_) { io.save_or_print never called }

  claim before ppm.encode(grown, palette) {
    any recipe.decode(_) returned read_back {
      palette == read_back.palette and read_back.survives() and match options.length {
        some(length) => grown.width == length and trim.repeats(grown, read_back.draw())
        none => grown == read_back.draw()
      }
    }
  }

  // A run is only refused if it went blank or solid.
  claim if fails Failure { problem: :no_border, .. } {
    any recipe.decode(_) returned read_back { not read_back.survives() }
  }

  saved = recipe.decode(io.read(file.path())) catch e {
    fail Failure { problem: :bad_input, message: "can't read the recipe: {e}" }
  }

  var picture = saved.draw_or_discard() catch dud {
    fail Failure { problem: :no_border, message: "this recipe's run goes {dud.name}" }
  }

  if options.length is some(length) { picture = lay_or_refuse(picture, length) }

  if options.out.path() is some(out) { out_file.protect_recipes(file.path(), out) }

  io.save_or_print(options.out.path(), add => add(ppm.encode(picture, saved.palette)))
}

fn lay_or_refuse(repeat: Strip, length: Side) -> Strip {
  trim.lay(repeat, length) else {
    reason = "--length {length} stops partway through the pattern, so the sides wouldn't join."
    advice = "Use a multiple of the recipe's width, {repeat.width}."
    fail Failure { problem: :bad_input, message: "{reason} {advice}" }
  }
}
