// Why a command stopped, as it's reported to the user.

pub table Problem | exit_code: u8 {
  no_border       | 1
  bad_input       | 2
  lost_output     | 3
}

pub data Failure { problem: Problem, message: Text }
