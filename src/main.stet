// Runs the command that was asked for, and states the rules that any command has to keep.
import cli
import io
import system
import ./command_line { Command }
import ./failure { Failure }
import ./find_command
import ./grow_command
import ./ppm
import ./recipe { Recipe }
import ./saving
import ./trim

// Only these change files. The first two have claims of their own on what they write.
claim never uses files except [saving.save, grow_command.run, io.make_folders]

// This is the only call that can replace a file, and it's never given a recipe's name.
claim before io.save_or_print(out, _) {
  if out is some(path) { not ends_in_json(path.display().bytes) }
}

spec fn ends_in_json(name: [u8]) -> Bool {
  name is [.., '.', 'j' | 'J', 's' | 'S', 'o' | 'O', 'n' | 'N']
}

// No command makes a picture of a run that went blank or solid.
claim before ppm.encode(picture, _) {
  any source: Recipe { trim.repeats(picture, source.draw()) and source.survives() }
}

fn run(command: Command) {
  {
    match command {
      :find(options) => find_command.run(options)
      :grow(file, options) => grow_command.run(file, options)
    }
  } catch io.Error(e) {
    fail Failure { problem: :lost_output, message: "can't write: {e}" }
  }
}

fn main() -> u8 {
  command = cli.read<Command>("seashell") catch e { return cli.report(e) }
  run(command) catch e {
    return io.report(e.problem.exit_code, "seashell: {system.unquoted_line(e.message)}")
  }

  0
}
