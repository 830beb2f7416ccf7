// Declares the commands and their options. The comments on them are the text of `--help`.
import cli
import colors
import ./bands { Listed, thickness }
import ./ppm
import ./request
import ./search
import ./shapes { Texture }
import ./strip { Side }

// Grows seashell markings into border strips that repeat from side to side.
pub type Command =
  | find(Find)                    // search for borders, and save the closest with their recipes
  | grow(recipe: cli.File, Grow)  // make a picture again from its recipe

pub data Find {
  texture: Texture,                 // tents, stripes or dots
  out: cli.File,                    // the folder to save them in
  size: request.MarkSize = 24,      // pixels across one mark
  darkness: request.Darkness = 35,  // how much of the strip has pigment, apart from any bands
  straight: Bool,                   // give stripes straight edges, without teeth
  whole: Bool,                      // drop the tents or dots that the top and bottom would cut
  width: Side = 600,                // pixels in one repeat
  height: Side = 160,               // rows in the picture, with any bands
  // plain rows along both edges, from the inside out, as in pale:5,dark:2
  bands: Listed = Listed {},
  pigment: ppm.Dye = colors.rgb(0x64, 0x30, 0x1c),  // the color of the pigment
  ground: ppm.Dye = colors.rgb(0xf6, 0xea, 0xd2),  // the color of the bare shell
  keep: search.Count = 3,  // the most borders to save
  seed: u64 = 1,  // another seed finds other borders
  attempts: search.Count = 16,  // separate searches, which offer one border each
  runs: search.Count = 300,  // settings to try in each attempt
}
  where pigment != ground, "--pigment and --ground are the same color",
    texture == :stripes or not straight, "--straight is only for stripes",
    texture != :stripes or not whole, "--whole is only for tents and dots",
    2 * thickness(bands.list) < height, "--bands leaves no row of --height to grow"

pub data Grow {
  out: cli.FileOrDash,  // the PPM file to write, or - for standard output
  length: Side?,        // repeat the picture to this width, such as a multiple of the recipe's
}

pub Command is cli.Cli

Find is cli.Cli {
  texture as "TEXTURE",
  out as "-o --out FOLDER",
  size as "--size PIXELS",
  darkness as "--darkness PERCENT",
  bands as "--bands BANDS",
  pigment as "--pigment COLOR",
  ground as "--ground COLOR"
}

Grow is cli.Cli { out as "-o --out FILE", length as "--length PIXELS" }
