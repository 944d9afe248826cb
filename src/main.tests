// These tests run the real main on a simulated machine.
import json
import server/scenarios { CommandResult, run_command, write_file }
import ./show { Recoupment }
import ./testing/samples { cut_short, tides, tides_json, tides_recouping }

fn with_tool(scene: fn()) {
  scenarios.run(main, autostart: false, files: [("tides.json", tides_json)], scene)
}

// The first two lines of each statement that the command prints.
fn headings(arguments: Str) -> List<Text> {
  result = run_command("tides.json {arguments}")
  expect (result.exit_code, result.stderr) == (0, "")
  result.stdout.split_text("=".repeat(80) + "\n")
    .filter(text => not text.is_empty())
    .map(text => text.lines()[..2].join(" / "))
}

fn failure(exit_code: u8, message: Str) -> CommandResult {
  CommandResult { exit_code, stderr: "royalties: {message}\n" }
}

test "the options choose the statements" with scenarios {
  with_tool(() => {
    expect headings("").size == 15
    expect headings("--cycle 3")
      == ["Ann Okafor", "Bo Lindqvist", "Cy Marsh", "Di Reyes", "the investors"].map(
        reader => "Tides: statement for {reader} / Cycle 3: 1 week to 2027-02-28, still open"
      )
    expect headings("--cycle 2 --participant 'Cy Marsh'")
      == ["Tides: statement for Cy Marsh / Cycle 2: 4 weeks to 2027-02-21, settled"]
    expect headings("--investors") == [
      "Tides: statement for the investors / Cycle 1: 4 weeks to 2027-01-24, settled",
      "Tides: statement for the investors / Cycle 2: 4 weeks to 2027-02-21, settled",
      "Tides: statement for the investors / Cycle 3: 1 week to 2027-02-28, still open",
    ]
  })
}

test "the command prints each reader's own statements, whole and in order" with scenarios {
  accounts = Accounts.of(tides())
  rule = "=".repeat(80) + "\n"
  with_tool(() => {
    var everything = ""
    for cycle in 0..3 {
      for who, name in ["Ann Okafor", "Bo Lindqvist", "Cy Marsh", "Di Reyes"] {
        own = rule + statements.for_participant(accounts, cycle, who)
        expect run_command("tides.json --cycle {cycle + 1} --participant '{name}'").stdout == own
        everything.add(own)
      }

      investors = rule + statements.for_investors(accounts, cycle)
      expect run_command("tides.json --cycle {cycle + 1} --investors").stdout == investors
      everything.add(investors)
    }

    expect run_command("tides.json").stdout == everything
  })
}

test "closing the show settles its short last cycle" with scenarios {
  with_tool(() => {
    write_file("tides.json", tides_json.replace(`"weeks"`, `"is_closed": true, "weeks"`))
    expect run_command("tides.json --cycle 3 --participant 'Ann Okafor'").stdout
      .contains("Pool at 35%       10,150.00\nShare by points    6,246.15\n")
  })
}

// Runs the command on a file that holds this show.
fn run_on(show: Show, options: Str = "") -> CommandResult {
  write_file("show.json", json.encode(show))
  run_command("show.json {options}")
}

test "closing the show just as a cycle ends changes nothing" with scenarios {
  with_tool(() => {
    for so_far in [cut_short(tides(), 8), cut_short(tides_recouping(40_000), 7)] {
      closed = Show { ..so_far, is_closed: true }
      expect run_on(so_far).exit_code == 0 and run_on(closed) == run_on(so_far)
      expect run_on(closed, "--cycle 3") == failure(2, "the last cycle so far is number 2")
    }
  })
}

test "a request that can't be met exits with 2" with scenarios {
  with_tool(() => {
    expect run_command("x") == failure(2, `"x": no such file or folder`)
    expect run_command("tides.json --cycle 4") == failure(2, "the last cycle so far is number 3")
    expect run_command("tides.json --cycle 0")
      == failure(2, "--cycle must be at least 1 (see --help)")
    expect run_command("tides.json --participant Ed") == failure(2, "Ed isn't a participant")
    expect run_command("tides.json --participant Ed --investors")
      == failure(2, "choose either --participant or --investors (see --help)")

    write_file("new.json", tides_json.cut_text(`"weeks"`).0 + `"weeks": []}`)
    expect run_command("new.json") == failure(2, "the show has no weeks yet")
  })
}

fn expect_refusal(right: Str, wrong: Str, message: Str) {
  write_file("wrong.json", tides_json.replace(right, wrong))
  expect run_command("wrong.json") == failure(1, message)
}

test "a mistake in the show exits with 1, and prints no statement" with scenarios {
  with_tool(() => {
    expect_refusal(
      "231400.50",
      "231400.505",
      `"weeks[0].receipts": must have at most 2 digits after the point`,
    )
    expect_refusal("231400.50", "-1", `"weeks[0].receipts": must be 0 to 1000000000`)
    expect_refusal(": 35", ": 101", `"terms.pool_percent": must be 0 to 100`)
    expect_refusal(": 4,", ": 0,", `"terms.cycle_weeks": must be at least 1`)
    expect_refusal(
      ": 6,",
      ": 0,",
      `"terms.participants[0].points": must be more than 0 and at most 1000`,
    )
    expect_refusal("Tides", `A\nB`, `"title": can't hold control characters`)
    expect_refusal(
      "2027-01-17",
      "2027-01-18",
      "the week ending 2027-01-18 isn't 7 days after the one ending 2027-01-10",
    )
    expect_refusal(`["Di Reyes`, `["Di Rayes`, "Cy Marsh matches Di Rayes, who isn't a participant")
    expect_refusal(
      `"matches"`,
      `"match"`,
      `"terms.participants[1]": line 17: the name at column 72 isn't allowed here. Did you mean matches?`,
    )
  })
}

test "terms that can't be honored are refused, with the reason" with scenarios {
  with_tool(() => {
    expect_refusal(
      `"name": "Bo Lindqvist"`,
      `"name": "ANN OKAFOR"`,
      "more than one participant is named ANN OKAFOR",
    )
    expect_refusal(`["Di Reyes`, `["Cy Marsh`, "Cy Marsh is promised their own terms")
    expect_refusal(
      ": 3000",
      ": 800000000",
      "once they're matched, the minimums come to over $1,000,000,000 a week",
    )
    expect_refusal(
      `["Ann Okafor"]`,
      `["Ann Okafor"], "matches": []`,
      `"terms.participants[1].matches": appears twice`,
    )

    write_file("empty.json", tides_json.cut_text(`"participants"`).0 + `"participants": []}}`)
    expect run_command("empty.json") == failure(1, "the pool has no participants")
  })
}

test "a name has to be exact, in an option or a clause" with scenarios {
  with_tool(() => {
    expect run_command("tides.json --participant 'ann okafor'")
      == failure(2, "ann okafor isn't a participant")
    expect_refusal(
      `["Ann Okafor"]`,
      `["ann okafor"]`,
      "Bo Lindqvist matches ann okafor, who isn't a participant",
    )
  })
}

test "a consent that's late, backward or unrecorded is refused" with scenarios {
  with_tool(() => {
    expect_refusal(
      "2026-12-15",
      "2027-01-04",
      `"terms.participants[0].consents[0]": a consent can't start before it's signed`,
    )
    expect_refusal(
      `"through": "2027`,
      `"through": "2026`,
      `"terms.participants[0].consents[0]": a consent can't end before it starts`,
    )
    expect_refusal(
      "winter deferral letter",
      " ",
      `"terms.participants[0].consents[0].record": can't be blank`,
    )
  })
}

test "a consent whose record is only a zero-width space is refused" with scenarios {
  with_tool(() => {
    expect_refusal(
      "winter deferral letter",
      "\u{200b}",
      `"terms.participants[0].consents[0].record": can't be blank`,
    )
  })
}

test "a name that's pasted again with a zero-width space is refused" with scenarios {
  with_tool(() => {
    expect_refusal(
      `"name": "Bo Lindqvist"`,
      "\"name\": \"Ann\u{200b} Okafor\"",
      "more than one participant is named Ann\u{200b} Okafor",
    )
  })
}

test "a cap that's negative, too large or has a fraction of a cent is refused" with scenarios {
  with_tool(() => {
    for cap, reason in Map.of_pairs([
      ("-1", "must be 0 to 1000000000"),
      ("4000.001", "must have at most 2 digits after the point"),
      ("1000000000.01", "must be 0 to 1000000000"),
    ]) {
      expect_refusal(
        ": 3000",
        `: 3000, "weekly_cap": ` + cap,
        `"terms.participants[0].weekly_cap": ` + reason,
      )
    }
  })
}

fn with_recoupment(fields: Str) -> Text {
  tides_json.replace(`"cycle_weeks"`, `"recoupment": {` + fields + `}, "cycle_weeks"`)
}

fn expect_recoupment_refusal(fields: Str, message: Str) {
  write_file("wrong.json", with_recoupment(fields))
  expect run_command("wrong.json") == failure(1, message)
}

test "a recoupment needs both of its fields, within their limits" with scenarios {
  with_tool(() => {
    for capitalization in ["0", "1000000000.01"] {
      expect_recoupment_refusal(
        `"pool_percent": 40, "capitalization": ` + capitalization,
        `"terms.recoupment.capitalization": must be 0.01 to 1000000000`,
      )
    }

    expect_recoupment_refusal(
      `"capitalization": 40000, "pool_percent": 101`,
      `"terms.recoupment.pool_percent": must be 0 to 100`,
    )
    expect_recoupment_refusal(
      `"capitalization": 40000`,
      `"terms.recoupment.pool_percent": is needed`,
    )
    expect_recoupment_refusal(`"pool_percent": 40`, `"terms.recoupment.capitalization": is needed`)
  })
}

test "a recouped minimum is refused with no recoupment, or if it's too large" with scenarios {
  with_tool(() => {
    expect_refusal(
      ": 3000",
      `: 3000, "recouped_minimum": 3600`,
      "Ann Okafor has a recouped_minimum, but the terms have no recoupment",
    )

    // This show hasn't recouped yet.
    show = with_recoupment(`"capitalization": 94000, "pool_percent": 40`)
    write_file("wrong.json", show.replace(": 3000", `: 3000, "recouped_minimum": 1000000000`))
    expect run_command("wrong.json") == failure(
      1,
      "once they're matched, the minimums after recoupment come to over $1,000,000,000 a week",
    )
  })
}

test "of several mistakes, names come first, then recoupment, then the weeks" with scenarios {
  with_tool(() => {
    var show = tides()
    show.terms.participants[1].matches = ["Ed"]
    show.terms.participants[2].recouped_minimum = 400
    show.terms.participants[3].recouped_minimum = 300
    show.weeks[2].ending = show.weeks[2].ending.plus_days(1) else panic("that's a date")
    expect run_on(show) == failure(1, "Bo Lindqvist matches Ed, who isn't a participant")

    show.terms.participants[1].matches = ["Ann Okafor"]
    expect run_on(show)
      == failure(1, "Cy Marsh has a recouped_minimum, but the terms have no recoupment")

    show.terms.recoupment = Recoupment { capitalization: 40_000, pool_percent: 40 }
    expect run_on(show)
      == failure(1, "the week ending 2027-01-18 isn't 7 days after the one ending 2027-01-10")
  })
}
