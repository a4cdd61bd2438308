// These tests run the real main on a simulated machine. Those here are about its options and exit
// codes, and src/command has a file for each other subject.
import server/scenarios { CommandResult, run_command, write_file }

// One plant almost never keeps these twenty traits, and sixty almost always do.
pub const beans = """
  growers 2
  years 3
  plantings 60 1 90
  selfing 50%
  traits 20 at 50% pod colors
  plan alone
  plan ring 10% every year
  target every grower keeps 100% of traits in 90% of trials
  """

fn with_tool(scene: fn()) {
  scenarios.run(main, autostart: false, files: [("beans", beans)], scene)
}

fn refusal(exit_code: u8, message: Str) -> CommandResult {
  CommandResult { exit_code, stderr: "plants-to-save: {message}\n" }
}

// Expects the study to be refused with just this message.
pub fn expect_refusal(study: Str, message: Str, options: Str = "") {
  with_tool(() => {
    expect run_command("- {options}", input: study) == refusal(1, message)
  })
}

const reports = embed "command/reports/"

// Expects exactly the report in src/command/reports/NAME.txt. `showing` quotes the parts of it that
// the test is about.
pub fn expect_report(study: Str, options: Str, name: Str, showing: [Str]) {
  with_tool(() => {
    run = run_command("- {options}", input: study)
    for part in showing { expect run.stdout.contains(part) }
    expect run == saved_report(name)
  })
}

fn saved_report(name: Str) -> CommandResult {
  saved = reports.first_where(file => file.0 == "{name}.txt") else panic("there's no such report")
  CommandResult { exit_code: 0, stdout: saved.1.utf8_lossy() }
}

test "it recommends a planting for each plan" with scenarios {
  with_tool(() => {
    run = run_command("beans --trials 10")
    expect run.exit_code == 0 and run.stderr == ""
    expect run.stdout.lines().last_items(2)
      == ["    50%  alone                60 plants", "    50%  ring 10% every year  60 plants"]
  })
}

test "it's an answer, and not a failure, if no planting will do" with scenarios {
  with_tool(() => {
    run = run_command("- --trials 10", input: beans.replace("60 1 90", "1 2"))
    expect run.exit_code == 0 and run.stdout.count("no tested planting met the target") == 2
  })
}

test "--by-trait adds a table for each plan" with scenarios {
  with_tool(() => {
    expect run_command("beans --trials 1").stdout.count("pod colors") == 0
    expect run_command("beans --trials 1 --by-trait").stdout.count("pod colors") == 2
  })
}

test "a seed repeats its figures, whatever else the study compares" with scenarios {
  with_tool(() => {
    row = lone_plant_row("5", beans)
    expect lone_plant_row("5", beans.replace("60 1 90", "1 2").replace("plan alone", "")) == row
    expect lone_plant_row("6", beans) != row
  })
}

// Returns the figures for one plant under the last plan.
fn lone_plant_row(seed: Str, study: Str) -> Text {
  report = run_command("- --trials 10 --seed {seed}", input: study).stdout
  report.lines().last_where(line => line.starts_with("     1  ")) else panic("there's no such row")
}

test "each kind of mistake has its message and exit code" with scenarios {
  with_tool(() => {
    write_file("latin", [u8(0xe9)])
    expect run_command("latin") == refusal(1, "the study isn't UTF-8 text")
    expect run_command("-", input: "\nyears 1 2")
      == refusal(1, "line 2: expected a line like: years 30")
    expect run_command("-", input: "") == refusal(1, "the study needs a line like: growers 6")
    expect run_command("peas") == refusal(2, "\"peas\": no such file or folder")
    expect run_command("beans --trials 0")
      == refusal(2, "--trials must be 1 to 4294967295 (see --help)")
  })
}

test "a planting that only the last swap rescues has a note" with scenarios {
  study = """
    growers 6
    plantings 30 60 90 120
    selfing 10%
    traits 30 at 20% common genes
    traits 30 at 5% rare genes
    plan alone
    plan pool 50% every 10 years
    plan pool 10% every year
    target every grower keeps 75% of traits in 90% of trials
    """

  stdout = """
    6 growers, 60 traits, 30 years. 200 trials of each planting, from seed 1.
    Target: every grower keeps 75% of traits in 90% of trials.
    Losses are average numbers of traits.
    A trait is at risk if a grower still has it at the end, but in at most 3 plants.

    Selfing 10%, plan alone
                 lost by a grower    lost by the library   traits     trials
    plants    yr 10  yr 20  yr 30    yr 10  yr 20  yr 30  at risk  on target
        30    22.47  32.23  37.66     1.82   6.17   9.71     2.43          0  missed
        60    12.21  20.75  26.84     0.10   1.26   3.28     2.79          0  missed
        90     7.45  14.81  20.11     0.01   0.28   1.14     2.57          0  missed
       120     4.56  10.83  15.93     0.00   0.06   0.47     2.32          1  missed

    Selfing 10%, plan pool 50% every 10 years
                 lost by a grower    lost by the library   traits     trials
    plants    yr 10  yr 20  yr 30    yr 10  yr 20  yr 30  at risk  on target
        30     7.76  11.54  14.59     1.72   6.25  10.28    12.41         58  missed
        60     1.86   4.13   6.42     0.09   1.23   3.39     8.71        199  met
        90     0.45   1.52   2.82     0.01   0.28   1.14     6.31        200  met
       120     0.12   0.52   1.29     0.00   0.04   0.39     4.40        200  met

    Selfing 10%, plan pool 10% every year
                 lost by a grower    lost by the library   traits     trials
    plants    yr 10  yr 20  yr 30    yr 10  yr 20  yr 30  at risk  on target
        30    11.20  14.53  17.51     1.77   6.00  10.17    10.34          4  missed
        60     3.82   6.15   8.22     0.09   1.21   3.38     7.68        195  met
        90     1.35   2.78   4.21     0.00   0.28   1.17     6.06        200  met
       120     0.53   1.32   2.28     0.00   0.06   0.41     4.66        200  met

    Recommendation: the smallest tested planting that met the target
    selfing  plan                     each grower should save seed from
        10%  alone                    no tested planting met the target
        10%  pool 50% every 10 years  60 plants (in year 29, before the last swap, it takes 120)
        10%  pool 10% every year      60 plants

    """

  with_tool(() => {
    expect run_command("- --trials 200", input: study) == CommandResult { exit_code: 0, stdout }
  })
}

test "the note says if no planting met the target in both years" with scenarios {
  study = """
    growers 6
    years 21
    plantings 30 60
    selfing 10%
    traits 30 at 20% common genes
    traits 30 at 5% rare genes
    plan pool 50% every 10 years
    plan pool 50% every 2 years
    plan pool 50% every 21 years
    target every grower keeps 75% of traits in 90% of trials
    """

  stdout = """
    6 growers, 60 traits, 21 years. 200 trials of each planting, from seed 1.
    Target: every grower keeps 75% of traits in 90% of trials.
    Losses are average numbers of traits.
    A trait is at risk if a grower still has it at the end, but in at most 3 plants.

    Selfing 10%, plan pool 50% every 10 years
                 lost by a grower    lost by the library   traits     trials
    plants    yr 10  yr 20  yr 21    yr 10  yr 20  yr 21  at risk  on target
        30     7.76  11.54  14.19     1.72   6.25   6.71    11.26         51  missed
        60     1.86   4.13   5.94     0.09   1.23   1.46     8.27        200  met

    Selfing 10%, plan pool 50% every 2 years
                 lost by a grower    lost by the library   traits     trials
    plants    yr 10  yr 20  yr 21    yr 10  yr 20  yr 21  at risk  on target
        30     6.88  10.80  13.19     1.85   6.46   6.92    10.96         90  missed
        60     1.47   3.62   5.26     0.06   1.33   1.51     7.99        200  met

    Selfing 10%, plan pool 50% every 21 years
                 lost by a grower    lost by the library   traits     trials
    plants    yr 10  yr 20  yr 21    yr 10  yr 20  yr 21  at risk  on target
        30    22.47  32.23  12.17     1.82   6.17   6.57    15.35        119  missed
        60    12.21  20.75   4.47     0.10   1.26   1.39    10.50        200  met

    Recommendation: the smallest tested planting that met the target
    selfing  plan                     each grower should save seed from
        10%  pool 50% every 10 years  60 plants (in year 19, before the last swap, it takes more than was tested)
        10%  pool 50% every 2 years   60 plants
        10%  pool 50% every 21 years  60 plants (in year 20, before the last swap, it takes more than was tested)

    """

  with_tool(() => {
    expect run_command("- --trials 200", input: study) == CommandResult { exit_code: 0, stdout }
  })
}

test "the note follows the warning that a larger planting missed" with scenarios {
  study = """
    growers 2
    years 6
    plantings 6 7 8 9 10 11 12 20
    selfing 50%
    traits 10 at 30% pod colors
    plan ring 50% every 6 years
    target every grower keeps 80% of traits in 80% of trials
    """

  stdout = """
    2 growers, 10 traits, 6 years. 5 trials of each planting, from seed 1.
    Target: every grower keeps 80% of traits in 80% of trials.
    Losses are average numbers of traits.
    A trait is at risk if a grower still has it at the end, but in at most 3 plants.

    Selfing 50%, plan ring 50% every 6 years
            lost by a grower  lost by the library   traits     trials
    plants              yr 6                 yr 6  at risk  on target
         6              3.40                 2.80     4.00          1  missed
         7              2.40                 1.60     5.20          3  missed
         8              1.70                 1.20     4.80          3  missed
         9              0.70                 0.40     4.70          5  met
        10              1.20                 0.80     4.00          4  met
        11              1.10                 0.40     1.90          3  missed
        12              0.30                 0.00     3.10          5  met
        20              0.30                 0.00     1.00          5  met

    Recommendation: the smallest tested planting that met the target
    selfing  plan                    each grower should save seed from
        50%  ring 50% every 6 years  9 plants (but a larger planting missed) (in year 5, before the last swap, it takes 12)

    """

  with_tool(() => {
    expect run_command("- --trials 5 --seed 1", input: study)
      == CommandResult { exit_code: 0, stdout }
  })
}

test "the reserve's notes go by the calendar, even at 0%, and follow the swap's" with scenarios {
  study = """
    growers 6
    plantings 30 60 75 90 120
    selfing 10%
    traits 30 at 20% common genes
    traits 30 at 5% rare genes
    target every grower keeps 75% of traits in 90% of trials
    years 30
    plan alone with reserve 0% every year
    plan pool 50% every 10 years with reserve 0% every 10 years renewed every year
    plan pool 50% every 10 years with reserve 0% every 13 years
    plan pool 50% every 10 years with reserve 0% every 21 years renewed every year
    shelf-life 1
    """

  stdout = """
    6 growers, 60 traits, 30 years. 200 trials of each planting, from seed 1.
    Target: every grower keeps 75% of traits in 90% of trials.
    Losses are average numbers of traits.
    A trait is at risk if a grower still has it at the end, but in at most 3 plants.
    Stored seed lasts 1 year, and the library keeps a trait while its reserve has it.

    Selfing 10%, plan alone with reserve 0% every year
                 lost by a grower    lost by the library   traits     trials
    plants    yr 10  yr 20  yr 30    yr 10  yr 20  yr 30  at risk  on target
        30    22.47  32.23  37.66     1.82   6.17   9.71     2.43          0  missed
        60    12.21  20.75  26.84     0.10   1.26   3.28     2.79          0  missed
        75     9.39  17.30  23.00     0.03   0.51   1.80     2.73          0  missed
        90     7.45  14.81  20.11     0.01   0.28   1.14     2.57          0  missed
       120     4.56  10.83  15.93     0.00   0.06   0.47     2.32          1  missed

    Selfing 10%, plan pool 50% every 10 years with reserve 0% every 10 years renewed every year
                 lost by a grower    lost by the library   traits     trials
    plants    yr 10  yr 20  yr 30    yr 10  yr 20  yr 30  at risk  on target
        30     7.76  11.54  14.59     1.72   6.25  10.28    12.41         58  missed
        60     1.86   4.13   6.42     0.09   1.23   3.39     8.71        199  met
        75     0.90   2.44   4.22     0.01   0.53   1.86     7.46        200  met
        90     0.45   1.52   2.82     0.01   0.28   1.14     6.31        200  met
       120     0.12   0.52   1.29     0.00   0.04   0.39     4.40        200  met

    Selfing 10%, plan pool 50% every 10 years with reserve 0% every 13 years
                 lost by a grower    lost by the library   traits     trials
    plants    yr 10  yr 20  yr 30    yr 10  yr 20  yr 30  at risk  on target
        30     7.76  11.54  14.59     1.72   6.25  10.28    12.41         58  missed
        60     1.86   4.13   6.42     0.09   1.23   3.39     8.71        199  met
        75     0.90   2.44   4.22     0.01   0.53   1.86     7.46        200  met
        90     0.45   1.52   2.82     0.01   0.28   1.14     6.31        200  met
       120     0.12   0.52   1.29     0.00   0.04   0.39     4.40        200  met

    Selfing 10%, plan pool 50% every 10 years with reserve 0% every 21 years renewed every year
                 lost by a grower    lost by the library   traits     trials
    plants    yr 10  yr 20  yr 30    yr 10  yr 20  yr 30  at risk  on target
        30     7.76  11.54  14.59     1.72   6.25  10.28    12.41         58  missed
        60     1.86   4.13   6.42     0.09   1.23   3.39     8.71        199  met
        75     0.90   2.44   4.22     0.01   0.53   1.86     7.46        200  met
        90     0.45   1.52   2.82     0.01   0.28   1.14     6.31        200  met
       120     0.12   0.52   1.29     0.00   0.04   0.39     4.40        200  met

    Recommendation: the smallest tested planting that met the target
    selfing  plan                                                                       each grower should save seed from
        10%  alone with reserve 0% every year                                           no tested planting met the target (the reserve was too old to sow in year 2)
        10%  pool 50% every 10 years with reserve 0% every 10 years renewed every year  60 plants (in year 29, before the last swap, it takes 120)
        10%  pool 50% every 10 years with reserve 0% every 13 years                     60 plants (in year 29, before the last swap, it takes 120) (in year 25, before the last draw, it takes 75) (the reserve was too old to sow in year 13)
        10%  pool 50% every 10 years with reserve 0% every 21 years renewed every year  60 plants (in year 29, before the last swap, it takes 120)

    """

  with_tool(() => {
    expect run_command("- --trials 200", input: study) == CommandResult { exit_code: 0, stdout }
  })
}

test "a planting that meets the library's target only through stored seed has a note"
    with scenarios {
  study = """
    growers 6
    years 30
    plantings 10 20 40 80 160
    selfing 10%
    target the library keeps 75% of traits in 90% of trials
    trait 40% early ripening
    trait 15% drought tolerance
    trait 5% purple skin
    trait 2% mildew resistance
    traits 30 at 20% common unseen genes
    traits 30 at 5% rare unseen genes
    shelf-life 31
    must-keep mildew resistance
    plan alone with reserve 25% every 20 years
    plan alone with reserve 0% every year
    plan alone with reserve 25% every year renewed every 31 years
    plan alone with reserve 25% every year renewed every 30 years
    """

  stdout = """
    6 growers, 64 traits, 30 years. 200 trials of each planting, from seed 1.
    Target: the library keeps 75% of traits in 90% of trials.
    Must keep: mildew resistance
    Losses are average numbers of traits.
    A trait is at risk if the library still has it at the end, but in at most 3 plants.
    Stored seed lasts 31 years, and the library keeps a trait while its reserve has it.

    Selfing 10%, plan alone with reserve 25% every 20 years
                 lost by a grower    lost by the library   traits     trials
    plants    yr 10  yr 20  yr 30    yr 10  yr 20  yr 30  at risk  on target
        10    41.69  31.05  47.92     0.14   0.14   0.14    22.34        187  met
        20    30.74  19.51  39.82     0.01   0.01   0.01    13.96        199  met
        40    19.09   9.39  28.14     0.00   0.00   0.00     5.87        200  met
        80     9.62   2.88  16.99     0.00   0.00   0.00     1.27        200  met
       160     2.91   0.34   7.85     0.00   0.00   0.00     0.11        200  met

    Selfing 10%, plan alone with reserve 0% every year
                 lost by a grower    lost by the library   traits     trials
    plants    yr 10  yr 20  yr 30    yr 10  yr 20  yr 30  at risk  on target
        10    41.69  48.81  51.85     0.14   0.14   0.14    25.77        187  met
        20    30.74  40.54  45.49     0.01   0.01   0.01    17.64        199  met
        40    19.09  29.27  35.46     0.00   0.00   0.00     9.29        200  met
        80     9.62  17.80  23.73     0.00   0.00   0.00     2.79        200  met
       160     2.91   8.54  13.16     0.00   0.00   0.00     0.34        200  met

    Selfing 10%, plan alone with reserve 25% every year renewed every 31 years
                 lost by a grower    lost by the library   traits     trials
    plants    yr 10  yr 20  yr 30    yr 10  yr 20  yr 30  at risk  on target
        10    19.63  19.74  19.60     0.14   0.14   0.14    11.38        187  met
        20     9.85   9.72   9.83     0.01   0.01   0.01     2.35        199  met
        40     3.07   2.97   3.00     0.00   0.00   0.00     0.17        200  met
        80     0.36   0.39   0.36     0.00   0.00   0.00     0.00        200  met
       160     0.02   0.03   0.03     0.00   0.00   0.00     0.00        200  met

    Selfing 10%, plan alone with reserve 25% every year renewed every 30 years
                 lost by a grower    lost by the library   traits     trials
    plants    yr 10  yr 20  yr 30    yr 10  yr 20  yr 30  at risk  on target
        10    19.63  19.74  19.60     0.14   0.14   1.99     9.53        136  missed
        20     9.85   9.72   9.83     0.01   0.01   0.17     2.18        184  met
        40     3.07   2.97   3.00     0.00   0.00   0.02     0.15        196  met
        80     0.36   0.39   0.36     0.00   0.00   0.00     0.00        200  met
       160     0.02   0.03   0.03     0.00   0.00   0.00     0.00        200  met

    Recommendation: the smallest tested planting that met the target
    selfing  plan                                                      each grower should save seed from
        10%  alone with reserve 25% every 20 years                     10 plants (counting only growing plants, it takes 160)
        10%  alone with reserve 0% every year                          10 plants (counting only growing plants, it takes more than was tested)
        10%  alone with reserve 25% every year renewed every 31 years  10 plants (counting only growing plants, it takes 20)
        10%  alone with reserve 25% every year renewed every 30 years  20 plants

    """

  with_tool(() => {
    expect run_command("- --trials 200", input: study) == CommandResult { exit_code: 0, stdout }
  })
}

test "so does a lone grower's, until the seed is too old to count" with scenarios {
  study = """
    growers 1
    years 29
    plantings 10 20 40 60 80 160 320
    selfing 10%
    target the library keeps 75% of traits in 90% of trials
    trait 40% early ripening
    trait 15% drought tolerance
    trait 5% purple skin
    trait 2% mildew resistance
    traits 30 at 20% common unseen genes
    traits 30 at 5% rare unseen genes
    shelf-life 20
    plan alone with reserve 25% every year renewed every 10 years
    plan alone with reserve 10% every year renewed every 20 years
    plan alone with reserve 25% every year
    plan alone with reserve 0% every year renewed every 20 years
    """

  stdout = """
    1 grower, 64 traits, 29 years. 200 trials of each planting, from seed 1.
    Target: the library keeps 75% of traits in 90% of trials.
    Losses are average numbers of traits.
    A trait is at risk if the library still has it at the end, but in at most 3 plants.
    Stored seed lasts 20 years, and the library keeps a trait while its reserve has it.

    Selfing 10%, plan alone with reserve 25% every year renewed every 10 years
                 lost by a grower    lost by the library   traits     trials
    plants    yr 10  yr 20  yr 29    yr 10  yr 20  yr 29  at risk  on target
        10    23.96  30.84  35.88    23.96  30.84  30.84    17.00          0  missed
        20    13.20  19.46  24.40    13.20  19.46  19.46    16.77         39  missed
        40     5.00   9.39  13.27     5.00   9.39   9.39    13.65        200  met
        60     2.19   5.45   8.61     2.19   5.45   5.45    11.04        200  met
        80     0.87   3.02   5.49     0.87   3.02   3.02     9.14        200  met
       160     0.05   0.38   1.08     0.05   0.38   0.38     3.43        200  met
       320     0.00   0.01   0.08     0.00   0.01   0.01     0.34        200  met

    Selfing 10%, plan alone with reserve 10% every year renewed every 20 years
                 lost by a grower    lost by the library   traits     trials
    plants    yr 10  yr 20  yr 29    yr 10  yr 20  yr 29  at risk  on target
        10    29.40  30.36  38.99    12.76  30.36  30.36    18.59          1  missed
        20    18.44  19.20  27.92     4.70  19.20  19.20    19.45         50  missed
        40     8.66   8.98  16.80     0.80   8.98   8.98    17.05        199  met
        60     4.62   5.03  10.96     0.14   5.03   5.03    13.82        200  met
        80     2.60   2.59   7.13     0.06   2.59   2.59    11.72        200  met
       160     0.26   0.30   2.02     0.00   0.30   0.30     5.48        200  met
       320     0.01   0.03   0.20     0.00   0.03   0.03     0.76        200  met

    Selfing 10%, plan alone with reserve 25% every year
                 lost by a grower    lost by the library   traits     trials
    plants    yr 10  yr 20  yr 29    yr 10  yr 20  yr 29  at risk  on target
        10    23.96  23.99  43.25    12.76  23.99  43.25     6.34          0  missed
        20    13.20  13.04  32.76     4.70  13.04  32.76     6.87          0  missed
        40     5.00   4.54  20.39     0.80   4.54  20.39     6.46         21  missed
        60     2.19   2.05  14.71     0.14   2.05  14.71     5.47        145  missed
        80     0.87   0.90  11.02     0.06   0.90  11.02     4.71        196  met
       160     0.05   0.07   3.73     0.00   0.07   3.73     3.19        200  met
       320     0.00   0.00   0.43     0.00   0.00   0.43     0.83        200  met

    Selfing 10%, plan alone with reserve 0% every year renewed every 20 years
                 lost by a grower    lost by the library   traits     trials
    plants    yr 10  yr 20  yr 29    yr 10  yr 20  yr 29  at risk  on target
        10    41.57  48.74  51.70    12.76  48.74  48.74     4.36          0  missed
        20    31.42  41.00  45.63     4.70  41.00  41.00     6.82          0  missed
        40    19.18  29.35  34.98     0.80  29.35  29.35     8.55          0  missed
        60    13.58  22.73  28.48     0.14  22.73  22.73     8.55          6  missed
        80     9.36  17.39  22.87     0.06  17.39  17.39     8.52         82  missed
       160     3.10   8.62  12.97     0.00   8.62   8.62     6.44        199  met
       320     0.27   2.43   5.00     0.00   2.43   2.43     3.94        200  met

    Recommendation: the smallest tested planting that met the target
    selfing  plan                                                      each grower should save seed from
        10%  alone with reserve 25% every year renewed every 10 years  40 plants (counting only growing plants, it takes 60)
        10%  alone with reserve 10% every year renewed every 20 years  40 plants (counting only growing plants, it takes 60)
        10%  alone with reserve 25% every year                         80 plants (the reserve was too old to sow in year 21)
        10%  alone with reserve 0% every year renewed every 20 years   160 plants (counting only growing plants, it takes 320)

    """

  with_tool(() => {
    expect run_command("- --trials 200", input: study) == CommandResult { exit_code: 0, stdout }
  })
}

test "a planting that misses just before draws start again has a note" with scenarios {
  study = """
    growers 6
    years 32
    plantings 10 15 25 40 80 200
    selfing 10%
    target every grower keeps 75% of traits in 90% of trials
    trait 40% early ripening
    trait 15% drought tolerance
    trait 5% purple skin
    trait 2% mildew resistance
    traits 30 at 20% common unseen genes
    traits 30 at 5% rare unseen genes
    shelf-life 2
    plan alone with reserve 50% every year renewed every 10 years
    plan alone with reserve 50% every 2 years renewed every 30 years
    plan alone with reserve 50% every year renewed every 2 years
    plan alone with reserve 50% every year
    """

  stdout = """
    6 growers, 64 traits, 32 years. 200 trials of each planting, from seed 1.
    Target: every grower keeps 75% of traits in 90% of trials.
    Losses are average numbers of traits.
    A trait is at risk if a grower still has it at the end, but in at most 3 plants.
    Stored seed lasts 2 years, and the library keeps a trait while its reserve has it.

    Selfing 10%, plan alone with reserve 50% every year renewed every 10 years
                        lost by a grower           lost by the library   traits     trials
    plants    yr 10  yr 20  yr 30  yr 32    yr 10  yr 20  yr 30  yr 32  at risk  on target
        10    39.85  41.98  43.42  32.27    11.29  19.32  25.05  25.76    16.25          0  missed
        15    33.34  35.93  37.51  25.58     6.58  13.84  19.14  19.72    15.77          0  missed
        25    24.60  27.31  29.10  17.39     2.81   7.86  12.06  12.65    13.30         27  missed
        40    17.09  19.47  21.17  10.78     0.68   3.31   6.49   6.86    10.98        175  missed
        80     8.01   9.95  11.43   4.01     0.08   0.52   1.80   2.00     7.08        200  met
       200     1.15   1.79   2.39   0.28     0.00   0.01   0.06   0.06     1.25        200  met

    Selfing 10%, plan alone with reserve 50% every 2 years renewed every 30 years
                        lost by a grower           lost by the library   traits     trials
    plants    yr 10  yr 20  yr 30  yr 32    yr 10  yr 20  yr 30  yr 32  at risk  on target
        10    39.97  48.16  51.58  35.13    10.97  18.64  23.54  24.00    18.20          0  missed
        15    33.65  43.47  48.01  27.90     6.46  13.21  18.05  18.67    19.97          0  missed
        25    25.00  36.06  41.95  19.24     2.67   7.92  12.22  12.60    18.25          4  missed
        40    17.20  28.20  34.89  12.86     0.73   3.83   7.16   7.58    14.66        118  missed
        80     8.25  16.81  23.05   5.00     0.07   0.52   1.72   1.88     9.81        200  met
       200     1.18   5.49   9.71   0.47     0.00   0.01   0.12   0.12     2.31        200  met

    Selfing 10%, plan alone with reserve 50% every year renewed every 2 years
                        lost by a grower           lost by the library   traits     trials
    plants    yr 10  yr 20  yr 30  yr 32    yr 10  yr 20  yr 30  yr 32  at risk  on target
        10    19.98  24.67  28.53  29.29     8.33  15.62  21.25  22.25    18.03          0  missed
        15    13.88  17.76  21.00  21.72     4.13   9.98  14.37  15.32    17.48          1  missed
        25     7.38  10.60  13.48  13.91     1.25   4.78   8.18   8.86    14.56        108  missed
        40     3.20   5.50   7.74   8.21     0.27   1.70   3.86   4.30    11.56        200  met
        80     0.45   1.03   1.91   2.07     0.01   0.14   0.52   0.60     6.73        200  met
       200     0.01   0.04   0.10   0.11     0.00   0.01   0.01   0.01     0.74        200  met

    Selfing 10%, plan alone with reserve 50% every year
                        lost by a grower           lost by the library   traits     trials
    plants    yr 10  yr 20  yr 30  yr 32    yr 10  yr 20  yr 30  yr 32  at risk  on target
        10    39.85  48.19  51.62  52.06    11.29  18.86  23.78  24.46     1.36          0  missed
        15    33.34  43.41  48.05  48.68     6.58  13.68  18.57  19.43     1.85          0  missed
        25    24.60  35.72  41.69  42.56     2.81   8.04  11.94  12.64     2.30          0  missed
        40    17.09  27.98  34.79  35.82     0.68   3.68   7.08   7.70     2.70          0  missed
        80     8.01  16.62  22.96  24.00     0.08   0.58   1.82   2.12     2.72          0  missed
       200     1.15   5.51   9.62  10.37     0.00   0.02   0.06   0.07     2.00        181  met

    Recommendation: the smallest tested planting that met the target
    selfing  plan                                                         each grower should save seed from
        10%  alone with reserve 50% every year renewed every 10 years     80 plants (in year 30, before draws start again, it takes 200) (the reserve was too old to sow in year 3)
        10%  alone with reserve 50% every 2 years renewed every 30 years  80 plants (in year 31, before the last draw, it takes 200) (the reserve was too old to sow in year 4)
        10%  alone with reserve 50% every year renewed every 2 years      40 plants
        10%  alone with reserve 50% every year                            200 plants (the reserve was too old to sow in year 3)

    """

  with_tool(() => {
    expect run_command("- --trials 200", input: study) == CommandResult { exit_code: 0, stdout }
  })
}

test "that note follows the swap's and the draw's, and never repeats their year" with scenarios {
  study = """
    growers 6
    years 34
    plantings 10 15 25 40 80 200
    selfing 10%
    target every grower keeps 75% of traits in 90% of trials
    trait 40% early ripening
    trait 15% drought tolerance
    trait 5% purple skin
    trait 2% mildew resistance
    traits 30 at 20% common unseen genes
    traits 30 at 5% rare unseen genes
    shelf-life 4
    plan alone with reserve 50% every 2 years renewed every 30 years
    plan pool 10% every 8 years with reserve 50% every 2 years renewed every 30 years
    plan pool 10% every 17 years with reserve 50% every 2 years renewed every 30 years
    plan pool 50% every 33 years with reserve 0% every year renewed every 10 years
    """

  stdout = """
    6 growers, 64 traits, 34 years. 200 trials of each planting, from seed 1.
    Target: every grower keeps 75% of traits in 90% of trials.
    Losses are average numbers of traits.
    A trait is at risk if a grower still has it at the end, but in at most 3 plants.
    Stored seed lasts 4 years, and the library keeps a trait while its reserve has it.

    Selfing 10%, plan alone with reserve 50% every 2 years renewed every 30 years
                        lost by a grower           lost by the library   traits     trials
    plants    yr 10  yr 20  yr 30  yr 34    yr 10  yr 20  yr 30  yr 34  at risk  on target
        10    37.07  47.30  51.15  31.92     9.30  18.01  23.17  23.70    18.80          0  missed
        15    30.39  42.34  47.51  25.66     5.10  12.80  18.02  18.71    18.01          0  missed
        25    21.81  34.59  41.20  17.30     1.83   6.84  11.33  11.82    15.28         24  missed
        40    14.39  26.53  33.78  11.12     0.43   3.06   6.38   6.87    11.80        172  missed
        80     6.18  15.50  22.14   4.04     0.04   0.53   1.65   1.86     7.61        200  met
       200     0.66   4.66   8.98   0.30     0.00   0.01   0.09   0.10     1.36        200  met

    Selfing 10%, plan pool 10% every 8 years with reserve 50% every 2 years renewed every 30 years
                        lost by a grower           lost by the library   traits     trials
    plants    yr 10  yr 20  yr 30  yr 34    yr 10  yr 20  yr 30  yr 34  at risk  on target
        10    34.93  44.43  48.00  31.82     9.34  18.30  23.82  24.42    17.89          0  missed
        15    28.01  38.63  43.39  25.18     5.29  12.69  18.04  18.77    17.21          0  missed
        25    19.48  30.53  36.11  17.67     1.75   7.24  11.94  12.54    14.31         17  missed
        40    12.53  22.24  28.03  11.06     0.45   3.33   6.49   6.96    11.24        181  met
        80     4.81  11.89  16.51   4.08     0.03   0.48   1.70   1.88     7.37        200  met
       200     0.35   2.64   5.23   0.28     0.00   0.01   0.04   0.06     1.23        200  met

    Selfing 10%, plan pool 10% every 17 years with reserve 50% every 2 years renewed every 30 years
                        lost by a grower           lost by the library   traits     trials
    plants    yr 10  yr 20  yr 30  yr 34    yr 10  yr 20  yr 30  yr 34  at risk  on target
        10    37.07  44.20  50.16  31.66     9.30  17.88  23.52  24.27    18.76          0  missed
        15    30.39  38.74  46.21  25.09     5.10  12.82  18.05  18.66    18.06          0  missed
        25    21.81  30.10  39.42  17.37     1.83   6.92  11.73  12.27    14.55         22  missed
        40    14.39  22.18  31.91  11.11     0.43   3.09   6.63   7.04    11.59        182  met
        80     6.18  11.83  20.02   3.93     0.04   0.47   1.65   1.86     7.35        200  met
       200     0.66   2.64   7.58   0.27     0.00   0.01   0.06   0.08     1.36        200  met

    Selfing 10%, plan pool 50% every 33 years with reserve 0% every year renewed every 10 years
                        lost by a grower           lost by the library   traits     trials
    plants    yr 10  yr 20  yr 30  yr 34    yr 10  yr 20  yr 30  yr 34  at risk  on target
        10    41.69  48.81  51.85  35.83    11.77  19.30  23.59  24.95    12.26          0  missed
        15    35.76  44.27  48.52  30.09     7.37  13.80  18.71  20.29    12.53          0  missed
        25    27.16  37.10  42.57  21.65     3.17   8.35  12.39  13.82    11.97          0  missed
        40    19.09  29.27  35.46  15.06     0.94   4.17   7.53   8.73    10.21         56  missed
        80     9.62  17.80  23.73   6.49     0.10   0.77   1.98   2.58     7.52        200  met
       200     1.66   6.10  10.28   0.71     0.00   0.03   0.09   0.11     2.21        200  met

    Recommendation: the smallest tested planting that met the target
    selfing  plan                                                                           each grower should save seed from
        10%  alone with reserve 50% every 2 years renewed every 30 years                    80 plants (in year 31, before draws start again, it takes 200) (the reserve was too old to sow in year 6)
        10%  pool 10% every 8 years with reserve 50% every 2 years renewed every 30 years   40 plants (in year 31, before the last swap, it takes 200) (in year 33, before the last draw, it takes 80) (the reserve was too old to sow in year 6)
        10%  pool 10% every 17 years with reserve 50% every 2 years renewed every 30 years  40 plants (in year 33, before the last swap, it takes 80) (in year 31, before draws start again, it takes 200) (the reserve was too old to sow in year 6)
        10%  pool 50% every 33 years with reserve 0% every year renewed every 10 years      80 plants (in year 32, before the last swap, it takes more than was tested) (in year 30, before draws start again, it takes 200) (the reserve was too old to sow in year 5)

    """

  with_tool(() => {
    expect run_command("- --trials 200", input: study) == CommandResult { exit_code: 0, stdout }
  })
}
