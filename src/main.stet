// The command line, and all reading and writing of files.
import cli
import io
import system
import ./ppm
import ./recipe

// Grows seashell markings into border strips that repeat from side to side.
type Command =
  | grow(recipe: cli.File, Grow)  // make a picture again from its recipe

data Grow {
  out: cli.FileOrDash,  // the PPM file to write, or - for standard output
}

Command is cli.Cli
Grow is cli.Cli { out as "-o --out FILE" }

table Problem | exit_code: u8 {
  no_border   | 1
  bad_input   | 2
  lost_output | 3
}

type Failure { problem: Problem, message: Text }

fn grow(file: cli.File, options: Grow) {
  saved = recipe.decode(io.read(file.path())) catch e {
    fail Failure { problem: :bad_input, message: "can't read the recipe: {e}" }
  }

  picture = saved.plan.grow()
  if picture.dud() is some(dud) {
    fail Failure { problem: :no_border, message: "this recipe's run goes {dud.name}" }
  }

  {
    if options.out.path() is some(out) and io.is_same_file(file.path(), out) {
      fail Failure { problem: :bad_input, message: "--out would overwrite the recipe" }
    }

    io.save_or_print(options.out.path(), add => add(ppm.encode(picture, saved.palette)))
  } catch io.Error(e) {
    fail Failure { problem: :lost_output, message: "can't write: {e}" }
  }
}

fn main() -> u8 {
  command = cli.read<Command>("seashell") catch e { return cli.report(e) }
  {
    match command {
      :grow(file, options) => grow(file, options)
    }
  } catch e {
    return io.report(e.problem.exit_code, "seashell: {system.unquoted_line(e.message)}")
  }

  0
}
