// Runs that go blank or solid, through the real main.
import server/scenarios { CommandResult, read_file_bytes, run_command }
import ./growth { Plan }
import ./main { checksum_of_picture, grow_as_text, grow_edited, refusal, with_tool, write_recipe }
import ./ppm
import ./samples { close_dots, cuff, dying, faltering, flashing, ink_on_paper, spaced_dots }
import ./strip

test "grow discards a run that goes blank or solid" with scenarios {
  with_tool(() => {
    expect grow_edited("1140", "-5000") == refusal(1, "this recipe's run goes blank")
    expect grow_edited(`"threshold": 500`, `"threshold": 0`)
      == refusal(1, "this recipe's run goes solid")
    expect read_file_bytes("edited.ppm") is none
  })
}

test "grow makes a border that ends between two rows of dots" with scenarios {
  with_tool(() => {
    write_recipe("cuff.json", cuff)
    expect run_command("grow cuff.json -o cuff.ppm") == CommandResult {}

    bottom = strip.Strip { width: 200, rows: Plan { ..cuff, height: 160 }.grow().rows[..100] }
    expect read_file_bytes("cuff.ppm") == ppm.encode(bottom, ink_on_paper)
  })
}

test "a strip can end in plain rows of either tone, if the pattern comes back" with scenarios {
  with_tool(() => {
    expect checksum_of_picture(spaced_dots) == 589994229
    expect checksum_of_picture(Plan { ..spaced_dots, height: 24, inverted: true }) == 3831408333
  })
}

test "three plain rows across the top pass at a height of 13, and fail at 12" with scenarios {
  with_tool(() => {
    expect checksum_of_picture(close_dots) == 3299402311
    expect grow_as_text(Plan { ..close_dots, height: 12, warm_up: 59 })
      == refusal(1, "this recipe's run goes blank")
  })
}

test "a run that dies is refused, unless that's above its last row" with scenarios {
  with_tool(() => {
    expect grow_as_text(Plan { ..dying, height: 56 }) == refusal(1, "this recipe's run goes blank")
    expect grow_as_text(Plan { ..dying, height: 56, inverted: true })
      == refusal(1, "this recipe's run goes solid")
    expect checksum_of_picture(dying) == 2196185772
  })
}

// A slow model, which says "blank", "solid" or neither. A taller strip has the rows above the top.
pub fn model_refusal(plan: Plan) -> Text? {
  rows = Plan { ..plan, height: 2 * plan.height }.grow().rows
  inked = rows[..plan.height].sum(row => row.count(pixel => pixel))
  if 100 * inked < 5 * plan.width * plan.height { return "blank" }
  if 100 * inked > 95 * plan.width * plan.height { return "solid" }

  // The word comes from the row that makes a stretch too long, or the last row if that's lower.
  for start in 0..plan.height {
    stretch = rows[start..][..plan.height.ceil_div(4)]
    if stretch.all(row => row.all(pixel => pixel == row[0])) {
      return if rows[min(start + stretch.size, plan.height) - 1][0] { "solid" } else { "blank" }
    }
  }

  none
}

test "at any height, a run is refused just if it goes blank or solid" with scenarios {
  base = each(spaced_dots, close_dots, dying, flashing, faltering)
  inverted = each(false, true)
  with_tool(
    () => for height in 1..=80 {
      plan = Plan { ..base, height, inverted }
      grown = grow_as_text(plan)
      match model_refusal(plan) {
        some(word) => expect grown == refusal(1, "this recipe's run goes {word}")
        none => expect (grown.exit_code, grown.stderr) == (0, "")
      }
    }
  )
}
