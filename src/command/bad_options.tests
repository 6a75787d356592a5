// A wrong option or path exits with 2.
import server/scenarios { write_file }
import ../main { command, expect_refused, inputs, maybe_run_earlier, with_map }
import ./maps { disputed_code }

test "a missing file or option is refused" with scenarios {
  with_map(disputed_code(), () => {
    maybe_run_earlier()
    expect_refused(command.replace("--shapes shapes", "--shapes x"), 2, "x: no such file or folder")
    expect_refused("{command} --overrides x", 2, "x: no such file or folder")
    expect_refused(inputs, 2, "--out is needed (see --help)")
  })
}

test "a limit has to be a whole number from 0 up" with scenarios {
  with_map(disputed_code(), () => {
    maybe_run_earlier()
    option = each("--max-transfers", "--fill-gaps")
    for value in [" ten", " -1", " +5", " 1.5", " 1e3", "="] {
      message = "{option} must be a whole number from 0 up (see --help)"
      expect_refused("{command} {option}{value}", 2, message)
    }

    expect_refused("{command} {option}", 2, "{option} needs a value after it: N (see --help)")
  })
}

fn given_twice(option: Str) -> Text { "{option} was given twice (see --help)" }

test "a second file of overrides doesn't silently replace the first" with scenarios {
  with_map(disputed_code(), () => {
    maybe_run_earlier()
    write_file("a.csv", "trade,postal_code,depot\nplumbing,03,A\n")
    write_file("b.csv", "trade,postal_code,depot\nplumbing,04,B\n")
    expect_refused("{command} --overrides a.csv --overrides b.csv", 2, given_twice("--overrides"))
  })
}

test "no option may be given twice, even with the same value" with scenarios {
  with_map(disputed_code(), () => {
    maybe_run_earlier()
    every_option = "{command} --max-transfers 1 --fill-gaps 1 --overrides overrides"
    words = every_option.words().list()
    at = 2 * each(0..words.size / 2)
    again = "{words[at]}{each(" ", "=")}{words[at + 1]}"
    expect_refused("{every_option} {again}", 2, given_twice(words[at]))
  })
}
