import ./samples { sketch }

test "a picture is a header, and then three bytes for each pixel from the top left" {
  palette = Palette { pigment: colors.rgb('R', 'G', 'B'), ground: colors.rgb('r', 'g', 'b') }
  expect encode(sketch(["#..", ".##"]), palette) == "P6\n3 2\n255\nRGBrgbrgbrgbRGBRGB".bytes
}
