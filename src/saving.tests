// These tests call `save` itself, on a fake disk.
import file_details
import system { FakeDisk }
import ./samples { ink_on_paper, waves }

with Fs, Disk, FileInfo, FileControl = FakeDisk.new()

fn save_waves(folder: Path) -> Text {
  found = border.from_plan(waves) else panic("waves should grow stripes")
  save(found, ink_on_paper, [], folder)
}

// What an earlier search, and then a designer, may have left under a file's name.
type Leftover = nothing | unchanged | changed

test "a border takes the first name that fits it, and changes nothing else in the folder" {
  usual = save_waves(".")
  pair = ["json", "ppm"].map(extension => (extension, io.read("./{usual}.{extension}")))
  for (extension, _) in pair { io.remove("./{usual}.{extension}") }

  var expected = Map<Text, List<u8>>(), fitting = List<Text>()
  for name in [usual, "{usual}-2"] {
    var fits = true
    for (extension, contents) in pair {
      leftover = each(Leftover.all)
      if leftover == :nothing { continue }

      left = if leftover == :changed { contents + [0] } else { copy contents }
      io.save("./{name}.{extension}", left)
      expected["{name}.{extension}"] = left
      if leftover == :changed { fits = false }
    }

    if fits { fitting.push(name) }
  }

  chosen = fitting.first() else "{usual}-3"
  for (extension, contents) in pair { expected["{chosen}.{extension}"] = contents }
  expect save_waves(".") == chosen
  expect Map.of(io.list_names("."), file => (file, io.read("./{file}"))) == expected
}

type Obstacle =
  | folder
  | pipe
  | unreadable_file
  | dangling_link
  | link_outside
  | link_to_folder
  | link_through_file
  | looping_link

fn Obstacle.place(self, path: Path) {
  match self {
    :folder => io.make_folders(path)
    :pipe => file_details.make_pipe(path, 0o644)
    :unreadable_file => {
      io.save(path, "mine")
      file_details.chmod(path, 0)
    }
    :dangling_link => file_details.make_symlink("nowhere", path)
    :link_outside => file_details.make_symlink("../outside", path)
    :link_to_folder => file_details.make_symlink(".", path)
    :link_through_file => file_details.make_symlink("mine/below", path)
    :looping_link => file_details.make_symlink("loop", path)
  }
}

test "a name is taken by anything that can't be read as a file, and that's left alone" {
  usual = save_waves(".")
  io.make_folders("out")
  io.save("outside", "mine")
  io.save("out/mine", "mine")
  file_details.make_symlink("loop", "out/loop")

  obstacle = each(Obstacle.all)
  for name in [usual, "{usual}-2"] { obstacle.place("out/{name}.{each("json", "ppm")}") }

  before = Map.of(io.list_names("out"), name => (name, io.stat_no_follow("out/{name}")))
  expect save_waves("out") == "{usual}-3"
  expect io.list_names("out").size == before.size + 2 and io.read_text("outside") == "mine"
  for name, stat in before { expect io.stat_no_follow("out/{name}") == stat }
  for extension in ["json", "ppm"] {
    expect io.read("out/{usual}-3.{extension}") == io.read("./{usual}.{extension}")
  }
}

test "a picture that appears after its name was chosen is kept, and reported" {
  io.save("late.ppm", "theirs")
  expect save_picture("late.ppm", "ours") fails io.Error { reason: :exists, .. }
  expect io.read_text("late.ppm") == "theirs"
}

fn count_saved(extension: Str) -> Int {
  io.list_names(".").count(name => name.ends_with(extension))
}

fn has_right_recipe(picture_name: Str) -> Bool {
  saved = recipe.decode(io.read("./{picture_name.trim_suffix(".ppm")}.json"))
  io.read("./{picture_name}") == ppm.encode(saved.draw(), saved.palette)
}

test "a power cut or a failed write never leaves a picture without its recipe" {
  changes_before_fault = each(0..=20)
  if each(true, false) {
    Disk.power_loss_after = changes_before_fault
  } else {
    Fs.failing_changes = [changes_before_fault]
  }

  var is_saved = true
  _ = save_waves(".") catch _ { is_saved = false }
  if changes_before_fault == 20 { expect is_saved }  // So the faults reached every change.

  // A second try may find a recipe that the first one wrote and didn't make durable.
  if not is_saved and each(false, true) {
    is_saved = true
    _ = save_waves(".") catch _ { is_saved = false }
  }

  Disk.restart(each(0..6))
  expect count_saved(".ppm") <= count_saved(".json")
  if is_saved { expect count_saved(".ppm") == 1 }
  expect io.list_names(".").all(name => not name.ends_with(".ppm") or has_right_recipe(name))
}
