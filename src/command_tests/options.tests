// What each option accepts and refuses, and what it means to repeat one.
import server/scenarios { run_command }
import ../capacity { Milliamps }
import ../helpers { dump_of }
import ../main { expect_wrong_option, moved_dump, on_test_machine, refusal, spare_dump }
import ../strip { Phase, Sample }

test "the help explains --last, --limit and --add" with scenarios {
  on_test_machine(() => {
    help = run_command("--help").stdout
    expect help.contains("--last COUNT") and help.contains("latest COUNT accepted samples")
    expect help.contains("--limit MILLIAMPS") and help.contains("any one phase may carry")
    expect help.contains("--add LIST") and help.contains("1500,800,800")
  })
}

test "a tolerance must be a whole number that isn't negative" with scenarios {
  tolerance = each("-1", "1.5", "lots", "9223372036854775808")
  on_test_machine(() => {
    result = run_command("--tolerance {tolerance} strip")
    expect result.exit_code == 2 and result.stdout == "" and result.stderr.contains("--tolerance")
  })
}

test "a count must be a whole number from 1 to 1000000" with scenarios {
  count = each("0", "1000001", "-1", "1.5", "1h", "", "9223372036854775808")
  expect_wrong_option("--last '{count}'", "--last")
}

test "a limit can be from 1 to 65535" with scenarios {
  (limit, margin) = each((1, "over by 899"), (65_535, "headroom 64635"))
  on_test_machine(() => {
    result = run_command("-t 10 --limit {limit} strip")
    expect result.exit_code == 0
    expect result.stdout.ends_with("\nL3: peak 900 mA, {margin} mA, idle outlets none\n")
  })
}

test "any other limit is refused" with scenarios {
  limit = each("0", "65536", "-1", "1.5", "5A", "", "9223372036854775808")
  expect_wrong_option("--limit={limit}", "--limit")
}

// Repeated options

test "a repeated --tolerance takes its last value, beside a repeated --limit" with scenarios {
  dump = dump_of(
    [:l1, :l2, :l3, :l1],
    [
      Sample { outlets: [3010, 3000, 3000, 0], totals: [3000, 3000, 3000] },
      Sample { outlets: [3000, 5000, 3011, 0], totals: [3000, 5000, 3000] },
    ],
  )
  stdout = """
    Phase     Load  Outlets
    L1     3000 mA  1 4
    L2     3000 mA  2
    L3     3000 mA  3

    Imbalance: 0%
    Accepted samples: 1

    L1: peak 3010 mA, headroom 2990 mA, idle outlets 4
    L2: peak 3000 mA, headroom 3000 mA, idle outlets none
    L3: peak 3000 mA, headroom 3000 mA, idle outlets none

    """
  on_test_machine(() => {
    result = run_command("-t 500 --tolerance 10 --limit 2000 --limit 6000 -", input: dump)
    expect result.exit_code == 0 and result.stdout == stdout
    expect result.stderr.contains(
      "sample 2 discarded: L3's outlets add up to 3011 mA, over its total of 3000 mA plus 10 mA\n"
    )
  })
}

test "a repeated --limit takes its last value" with scenarios {
  on_test_machine(() => {
    result = run_command("--limit 9000 --limit 60000 -", input: spare_dump)
    expect result.exit_code == 0 and result == run_command("--limit 60000 -", input: spare_dump)
  })
}

test "a repeated --last takes its last value" with scenarios {
  on_test_machine(() => {
    result = run_command("--last 1 --last 2 -", input: moved_dump)
    expect result.exit_code == 0 and result.stdout.ends_with("\nAccepted samples: 2\n")
  })
}

test "a repeated --add loses no device, and can't get past twelve" with scenarios {
  on_test_machine(() => {
    joined = run_command("--limit 20000 --add 1,0800,5 -", input: spare_dump)
    expect joined.exit_code == 0
    expect run_command("--limit 20000 --add 1 --add 800,5 -", input: spare_dump) == joined
  })

  expect_wrong_option("--limit 10000 --add 1,1,1,1,1,1 --add 1,1,1,1,1,1,1", "--add")
}

// What --add refuses

const thousands_comma = "--add: leave out a thousands comma, or give such devices separately,"
  + " as in --add 50 --add 800 (see --help)"

const malformed = "--add has to be 1 to 12 whole numbers from 1 to 65535,"
  + " with only a comma between them (see --help)"

const too_many = "--add: takes at most 12 devices in all (see --help)"

test "each fault has its own message, and of several faults only one is reported" with scenarios {
  seven = "1,1,1,1,1,1,1"
  (options, message) = each<(Text, Str)>(
    ("--limit 10000 --add 1500,0", malformed),
    ("--limit 10000 --add {seven},{seven}", malformed),
    ("--limit 10000 --add 500 --add 2,000", thousands_comma),
    ("--limit 10000 --add {seven} --add {seven}", too_many),
    ("--add 1500", "--add needs --limit (see --help)"),
    ("--limit 0 --add 0", "--limit: has to be from 1 to 65535 (see --help)"),
    ("--add 1,800 --add 0", malformed),
    ("--add 1,800,x", thousands_comma),
    ("--add {seven} --add {seven} --add 1,800", thousands_comma),
    ("--add {seven} --add {seven}", too_many),
  )
  on_test_machine(() => {
    expect run_command("{options} absent") == refusal(2, message)
  })
}

test "devices need a limit" with scenarios { expect_wrong_option("--add 1500", "--limit") }

test "a list has 1 to 12 numbers from 1 to 65535, with only a comma between them" with scenarios {
  thirteen = "100,".repeat(12) + "100"
  list: Str = each(
    "",
    ",",
    "1,",
    ",1",
    "1,,2",
    "'1, 2'",
    "1;2",
    "0",
    "5,0",
    "65536",
    "-1",
    "+1",
    "1.5",
    "0x10",
    "18446744073709551617",
    thirteen,
  )
  expect_wrong_option("--limit 10000 --add={list}", "--add")
}

test "a thousands comma doesn't make two small devices out of a large one" with scenarios {
  list = each("1,800", "1500,12,050,2000", "2,000")
  on_test_machine(() => {
    expect run_command("--limit 10000 --add 1800 -", input: spare_dump).exit_code == 4
    expect run_command("--limit 10000 --add {list} -", input: spare_dump)
      == refusal(2, thousands_comma)
  })
}

test "no current that's written with a thousands comma is ever planned for" (
  earlier: Milliamps?,
  thousands: Milliamps,
  later: Milliamps?,
) with scenarios {
  var list = max(thousands, 1000).with_commas()
  if earlier is some(device) { list = "{device},{list}" }
  if later is some(device) { list = "{list},{device}" }
  on_test_machine(() => {
    expect run_command("--limit 65535 --add {list} -", input: spare_dump)
      == refusal(2, thousands_comma)
  })
}

test "a list is refused just where three digits directly follow one or two" with scenarios {
  widths = [each(1..=5), each(1..=5), each(1..=5)]
  numbers = widths.map(width => 7.zero_pad(width))
  on_test_machine(() => {
    separate = run_command("--limit 20000 --add {numbers.join(" --add ")} -", input: spare_dump)
    joined = run_command("--limit 20000 --add {numbers.join(",")} -", input: spare_dump)
    is_refused = widths is [1 | 2, 3, _] | [_, 1 | 2, 3]
    expect separate.exit_code == 0
    expect joined == if is_refused { refusal(2, thousands_comma) } else { separate }
  })
}

test "small devices can be given separately, or where no comma could be a thousands comma"
    with scenarios {
  nine_outlets = dump_of(List.filled_by(9, outlet => Phase.all[outlet % 3]), [
    Sample { outlets: [3000, 2000, 2500, 0, 0, 0, 0, 0, 0], totals: [3000, 2000, 2500] },
  ])
  on_test_machine(() => {
    separate = run_command("--limit 10000 --add 50 --add 800 -", input: spare_dump)
    expect separate.exit_code == 0 and separate.stdout.ends_with("""

      Plug 50 mA into outlet 5 on L2
      Plug 800 mA into outlet 6 on L3
      Imbalance after: 53%

      """)

    joined = run_command("--limit 10000 --add 100,800,50,1200,5,20 -", input: nine_outlets)
    expect joined.exit_code == 0 and joined.stdout.ends_with("""

      Plug 100 mA into outlet 4 on L1
      Plug 800 mA into outlet 6 on L3
      Plug 50 mA into outlet 7 on L1
      Plug 1200 mA into outlet 5 on L2
      Plug 5 mA into outlet 9 on L3
      Plug 20 mA into outlet 8 on L2
      Imbalance after: 4%

      """)
  })
}
