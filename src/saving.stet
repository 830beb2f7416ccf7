// Names and saves a search's files. It only ever adds files, and writes each recipe before its
// picture.
import crc
import io
import ./bands { Band, around }
import ./border { Border }
import ./field
import ./ppm { Palette }
import ./recipe { Edges, Recipe }
import ./shapes { Texture }

// Returns the name that the picture shares with its recipe.
pub fn save(found: Border, palette: Palette, bands: [Band], folder: Path) -> Text {
  // A picture is only written once a recipe that grows it has been saved under the same name.
  claim before save_picture(path, written) {
    any save_recipe(kept, _, _, kept_in) returned kept_as {
      identical(path, picture_path(kept_in, kept_as))
        and written == ppm.encode(kept.draw(), kept.palette)
    }
  }

  claim never uses files except [save_recipe, save_picture]
  claim if succeeds {
    any save_picture(path, written) returned _ {
      identical(path, picture_path(folder, result))
        and written == ppm.encode(around(field.make(found.plan, found.drop), bands), palette)
    }
  }

  is_finished = found.drop is not none or not bands.is_empty()
  edges: Edges? = if is_finished { Edges { drop: found.drop, bands } } else { none }
  saved = Recipe { note: found.measured.describe(), palette, plan: found.plan, edges }
  picture = ppm.encode(saved.draw(), palette)
  name = save_recipe(saved, picture, found.measured.likeness, folder)
  save_picture(picture_path(folder, name), picture)
  name
}

// Names come from the recipe's checksum, so that searches can share a folder. Even so, a name can
// be taken, most likely by this recipe or its picture after a designer has edited it. Returns the
// first name that's free for both.
fn save_recipe(saved: Recipe, picture: [u8], texture: Texture, folder: Path) -> Text {
  claim if succeeds {
    any save_unless_taken(path, written) returned true {
      identical(path, recipe_path(folder, result)) and written == saved.encode().bytes
    }
  }

  contents = saved.encode()
  usual_name = "{texture.name}-{crc.crc32(0, contents).hex(8)}"
  var name = usual_name, number = 1
  while is_taken(picture_path(folder, name), picture)
      or not save_unless_taken(recipe_path(folder, name), contents) {
    number += 1
    name = "{usual_name}-{number}"
  }

  name
}

// Fails if something else has taken the name since `save_recipe` chose it.
fn save_picture(path: Path, picture: [u8]) {
  claim if succeeds { save_unless_taken(path, picture) returned true }

  if not save_unless_taken(path, picture) { fail io.error(path, :exists) }
}

// Returns false if something else has the name, which it leaves alone.
fn save_unless_taken(path: Path, contents: [u8]) -> Bool {
  claim before io.save_new(made, written, _) { identical(made, path) and written == contents }
  claim if succeeds and result {
    io.save_new returned _
      or any io.read(checked, _) returned had { identical(checked, path) and had == contents }
  }

  io.save_new(path, contents) catch io.Error { reason: :exists, .. } {
    if not has_contents(path, contents) { return false }

    // The search that wrote it may have stopped before it was durable.
    io.sync(path)
    io.sync_parent(path)
  }

  true
}

// Returns false for anything that can't be read as a file, such as a folder or a dangling link.
fn has_contents(path: Path, contents: [u8]) -> Bool {
  had = io.read(path, max_bytes: contents.size) catch _ { return false }
  had == contents
}

// Fails if the folder can't be looked in, since no other name would do any better.
fn is_taken(path: Path, contents: [u8]) -> Bool {
  io.exists(path) and not has_contents(path, contents)
}

fn recipe_path(folder: Path, name: Str) -> Path { "{folder}/{name}.json" }
fn picture_path(folder: Path, name: Str) -> Path { "{folder}/{name}.ppm" }
