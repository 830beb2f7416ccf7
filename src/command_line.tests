// Options that `find` refuses, through the real main.
import server/scenarios { run_command }
import ./main { with_tool }

// Returns the message. This folder can't be made, so a search that got that far would exit with 3.
fn early_refusal(arguments: Str) -> Text {
  refused = run_command("find {arguments} -o waves.json")
  expect refused.exit_code == 2
  refused.stderr
}

test "find refuses --whole with stripes before it makes the folder" with scenarios {
  with_tool(() => {
    expect early_refusal("stripes --whole").contains("for tents and dots")
  })
}

test "find doesn't take --length" with scenarios {
  with_tool(() => {
    expect early_refusal("dots --length 1200").contains("--length")
  })
}

test "find refuses malformed bands before it makes the folder" with scenarios {
  malformed = [
    "", ",", "dark", "dark:", ":2", "dark:0", "dark:-1", "dark:1.5", "dark:2:3", "gray:2",
    "dark:2,", "pale:1,,dark:2",
  ]
  with_tool(
    () => for listed in malformed {
      expect early_refusal("dots --bands={listed}").contains("--bands")
    }
  )
}

test "bands have to leave a row to grow" with scenarios {
  with_tool(() => {
    for listed in ["pale:6,dark:4", "dark:11", "dark:70000", "dark:99999999999999999999"] {
      expect early_refusal("dots --height 20 --bands {listed}").contains("--height")
    }

    expect run_command(
      "find dots -o out --height 21 --bands pale:6,dark:4 --width 5 --runs 2"
    ).stderr.contains("no run grew dots")
  })
}

test "find refuses a request that makes no sense, or a folder that it can't use" with scenarios {
  with_tool(() => {
    for arguments in [
      "plaid",
      "dots --straight",
      "dots --darkness 100",
      "dots --size 0",
      "dots --keep 0",
      "dots --ground #64301c",
      "dots --pigment #00000080",
    ] {
      expect run_command("find {arguments} -o out").exit_code == 2
    }

    expect run_command("find dots -o waves.json").exit_code == 3
  })
}
