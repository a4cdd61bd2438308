// These tests run the real main on a simulated machine. Those here are about its options and exit
// codes, and src/command has a file for each other subject.
import server/scenarios { CommandResult, run_command, write_file }

// One plant almost never keeps these twenty traits, and sixty almost always do.
pub const beans = """
  growers 2
  years 3
  plantings 60 1 90
  selfing 50%
  traits 20 at 50% pod colors
  plan alone
  plan ring 10% every year
  target every grower keeps 100% of traits in 90% of trials
  """

fn with_tool(scene: fn()) {
  scenarios.run(main, autostart: false, files: [("beans", beans)], scene)
}

fn refusal(exit_code: u8, message: Str) -> CommandResult {
  CommandResult { exit_code, stderr: "plants-to-save: {message}\n" }
}

// Expects the study to be refused with just this message.
pub fn expect_refusal(study: Str, message: Str, options: Str = "") {
  with_tool(() => {
    expect run_command("- {options}", input: study) == refusal(1, message)
  })
}

const reports = embed "command/reports/"

// Expects exactly the report in src/command/reports/NAME.txt. `showing` quotes the parts of it that
// the test is about.
pub fn expect_report(study: Str, options: Str, name: Str, showing: [Str]) {
  with_tool(() => {
    run = run_command("- {options}", input: study)
    for part in showing { expect run.stdout.contains(part) }
    expect run == saved_report(name)
  })
}

fn saved_report(name: Str) -> CommandResult {
  saved = reports.first_where(file => file.0 == "{name}.txt") else panic("there's no such report")
  CommandResult { exit_code: 0, stdout: saved.1.utf8_lossy() }
}

test "it recommends a planting for each plan" with scenarios {
  with_tool(() => {
    run = run_command("beans --trials 10")
    expect run.exit_code == 0 and run.stderr == ""
    expect run.stdout.lines().last_items(2)
      == ["    50%  alone                60 plants", "    50%  ring 10% every year  60 plants"]
  })
}

test "it's an answer, and not a failure, if no planting will do" with scenarios {
  with_tool(() => {
    run = run_command("- --trials 10", input: beans.replace("60 1 90", "1 2"))
    expect run.exit_code == 0 and run.stdout.count("no tested planting met the target") == 2
  })
}

test "--by-trait adds a table for each plan" with scenarios {
  with_tool(() => {
    expect run_command("beans --trials 1").stdout.count("pod colors") == 0
    expect run_command("beans --trials 1 --by-trait").stdout.count("pod colors") == 2
  })
}

test "a seed repeats its figures, whatever else the study compares" with scenarios {
  with_tool(() => {
    row = lone_plant_row("5", beans)
    expect lone_plant_row("5", beans.replace("60 1 90", "1 2").replace("plan alone", "")) == row
    expect lone_plant_row("6", beans) != row
  })
}

// Returns the figures for one plant under the last plan.
fn lone_plant_row(seed: Str, study: Str) -> Text {
  report = run_command("- --trials 10 --seed {seed}", input: study).stdout
  report.lines().last_where(line => line.starts_with("     1  ")) else panic("there's no such row")
}

test "a file from Windows is reported with every option at once" with scenarios {
  study = """
    growers 3
    years 51
    plantings 40 5 17 40
    selfing 2.5% 95%
    trait 15% drought tolerance
    traits 299 at 30% unseen genes
    chromosomes 7
    crossover 1.5%
    at-risk 8
    plan ring 20% every year
    target every grower keeps 60% of traits in 80% of trials

    """

  with_tool(() => {
    write_file("beans.txt", "\u{feff}" + study.replace("\n", "\r\n"))
    expect run_command("beans.txt --trials 40 --seed 7 --by-trait") == saved_report("every_option")
  })
}

test "each kind of mistake has its message and exit code" with scenarios {
  with_tool(() => {
    write_file("latin", [u8(0xe9)])
    expect run_command("latin") == refusal(1, "the study isn't UTF-8 text")
    expect run_command("-", input: "\nyears 1 2")
      == refusal(1, "line 2: expected a line like: years 30")
    expect run_command("-", input: "") == refusal(1, "the study needs a line like: growers 6")
    expect run_command("peas") == refusal(2, "\"peas\": no such file or folder")
    expect run_command("peas.txt") == refusal(2, "\"peas.txt\": no such file or folder")
    expect run_command("beans --trials 0")
      == refusal(2, "--trials must be 1 to 4294967295 (see --help)")
  })
}
