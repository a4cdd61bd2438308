import sim
import ./plan { alone }

const shortest = """
  growers 2
  plantings 20 5 20
  selfing 5% 95%
  trait 2.5% purple pods
  plan alone
  target the library keeps 80% of traits in 90% of trials

  """

const every_setting = shortest + """
  # A comment, and then a blank line.

  years 45  # another comment
  must-keep unseen genes
  must-keep purple pods
  traits 20 at 1% unseen genes
  plan ring 10% every 3 years
  plan pool 0.5% every year
  plan alone with reserve 25% every 2 years renewed every 8 years
  chromosomes 11
  crossover 50%
  at-risk 7
  shelf-life 12
  """

fn mistake_in(text: Str) -> Mistake {
  _ = parse(text) catch e { return e }
  panic("the study was accepted")
}

// Settings in general

test "every setting is read" {
  expect parse(every_setting) == Study {
    growers: 2,
    years: 45,
    plantings: [5, 20],
    selfing_rates: [50_000, 950_000],
    plans: [
      alone,
      Plan { swap: Swap { route: :ring, chance: 100_000, interval: 3 } },
      Plan { swap: Swap { route: :pool, chance: 5000, interval: 1 } },
      Plan { reserve: Reserve { chance: 250_000, interval: 2, renewal: 8, shelf_life: 12 } },
    ],
    groups: [
      TraitGroup { name: "purple pods", count: 1, frequency: 25_000 },
      TraitGroup { name: "unseen genes", count: 20, frequency: 10_000 },
    ],
    chromosomes: 11,
    crossover: 500_000,
    at_risk: 7,
    target: Target {
      scope: :library,
      traits: 800_000,
      trials: 900_000,
      must_keep: ["unseen genes", "purple pods"],
    },
  }
}

test "the optional settings have defaults" {
  study = parse(shortest)
  expect (study.years, study.chromosomes, study.crossover, study.at_risk) == (30, 10, 100_000, 3)
}

test "each required setting is asked for" {
  line = shortest.lines()[each(0..6)]
  mistake = mistake_in(shortest.replace(line, ""))
  expect mistake.line is none
  expect mistake.message.starts_with("the study needs a line like: {line.cut(' ').0} ")
}

test "a bad line is refused, with its number" {
  (line, message) = each(
    ("yeras 30", "'yeras' isn't a setting"),
    ("growers 3", "growers was given twice"),
    ("years", "expected a line like: years 30"),
    ("years 10 20", "expected a line like: years 30"),
    ("years 0", "'0' isn't a whole number"),
    ("years 4294967296", "'4294967296' isn't a whole number"),
    ("years 99999999999999999999", "'99999999999999999999' isn't a whole number"),
    ("trait 0.05 tall", "'0.05' isn't a percentage"),
    ("trait 0% tall", "a trait at 0%"),
    ("trait 5%", "expected a line like: trait"),
    ("traits 5 5% tall", "expected a line like: traits"),
    ("plan star 5% every year", "expected a line like: plan"),
    ("plan ring 101% every year", "'101%' isn't a percentage"),
    ("plan ring 5% every 0 years", "'0' isn't a whole number"),
    ("plan ring with every year", "'with' isn't a percentage"),
    ("plan alone with reserve 25 every year", "'25' isn't a percentage"),
    ("plan ring 5% every 0 years with reserve 25 every year", "'0' isn't a whole number"),
    ("shelf-life 10 years", "expected a line like: shelf-life 10"),
    ("must-keep", "expected a line like: must-keep purple pods"),
    ("crossover 50.1%", "crossover can't be over 50%"),
  )

  mistake = mistake_in(shortest + line)
  expect mistake.line == 7 and mistake.message.starts_with(message)
}

test "wherever a count is refused, the limits in the message can be typed in its place" {
  (good, shape) = each(
    ("growers 2", "growers N"),
    ("plantings 20 5 20", "plantings 1 N"),
    ("years 45", "years N"),
    ("traits 20", "traits N"),
    ("every 3 years", "every N years"),
    ("chromosomes 11", "chromosomes N"),
    ("at-risk 7", "at-risk N"),
    ("every 2 years", "every N years"),
    ("every 8 years", "every N years"),
    ("shelf-life 12", "shelf-life N"),
  )

  bad = each("1,000", "1_000", "1.0", "1e3", "+5", "-1", "ten", "0", "4294967296")
  refused = mistake_in(every_setting.replace(good, shape.replace("N", bad)))
  words = refused.message.words().list()
  for limit in [words[6], words[8]] { _ = read_count(limit.trim_suffix(",")) }

  expect refused.message == "'{bad}' isn't a whole number from 1 to 4294967295, in digits alone"
}

test "a target has to say whose traits it means" {
  expect parse(shortest.replace("the library", "every grower")).target.scope == :grower
  expect mistake_in(shortest.replace("the library", "the grower")).line == 6
}

test "settings that can't go together are refused" {
  expect mistake_in(every_setting.replace("growers 2", "growers 1")).message.contains("two growers")
  expect mistake_in(shortest.replace("20 5", "2147483648")).message.contains("plants in all")
  expect parse(shortest.replace("20 5", "2147483647")).plantings == [20, 2_147_483_647]
}

test "a damaged study is read or refused, without a panic" (position: u16, new_byte: u8?) {
  var bytes = copy every_setting.bytes
  at = Int(position) % bytes.size
  if new_byte is some(byte) { bytes[at] = byte } else { bytes.truncate(at) }
  _ = parse(bytes.utf8_lossy()) catch e { expect not e.message.is_empty() }
}

// Line ends

test "a file from Windows reads the same" {
  expect parse("\u{feff}" + every_setting.replace("\n", "\r\n")) == parse(every_setting)
}

// The characters that Unicode says must start a new line.
const line_breaks: List<Text> = ["\n", "\u{b}", "\u{c}", "\r", "\u{85}", "\u{2028}", "\u{2029}"]

test "however a line ends, the next is read as its own or that line is refused" {
  lines = every_setting.lines()
  at = each(1..lines.size)
  comment = each("", " # a remark")
  ending = each(line_breaks) + each("", "\r", "\n")
  text = lines[..at].join("\n") + comment + ending + lines[at..].join("\n")
  study = parse(text) catch e {
    expect e.line == at and ending != "\n" and ending != "\r\n"
    return
  }

  expect study == parse(every_setting)
}

test "an unusual line break is harmless with nothing on one side of it" {
  ending = each("\r\r\n", "\n\r", "\n\u{c}\n", "\u{2028}\n")
  expect parse(every_setting.replace("\n", ending)) == parse(every_setting)
}

// No-break spaces

test "a no-break space means the same as a space, wherever it can't mark thousands" (
  position: u16,
) {
  text = every_setting + sim.one_of(["", "\ntrait 5% purple pods", "\nplan ring 5% every 46 years"])
  at = Int(position) % (text.size + 1)
  spaced = text[..at] + " " + text[at..]
  var pasted = ""
  for c in spaced.chars {
    pasted.push_char(if c == ' ' and Sim.below(2) == 0 { '\u{a0}' } else { c })
  }

  study = parse(spaced) catch e {
    expect mistake_in(pasted) == e
    return
  }

  expect parse(pasted) == study
}

const thousands_message = "a no-break space before three digits may mark thousands. "
  + "Remove it, or retype it as an ordinary space"

test "plantings are read as they're typed, unless a no-break space may mark thousands" (count: u8) {
  var line = sim.one_of(["", "\u{a0}"]) + "plantings", typed = List<Int>(), is_unclear = false
  for k in 0..=Int(count) % 4 {
    gap = sim.one_of(["\u{a0}", "\u{a0}", " ", "\t", " \u{a0}", "\u{a0} ", "\u{a0}\u{a0}"])
    (digits, plants) = sim.one_of([("280", 280), ("005", 5), ("1", 1), ("40", 40), ("1280", 1280)])
    line.add(gap + digits)
    typed.push(plants)
    if k > 0 and gap == "\u{a0}" and digits.size == 3 { is_unclear = true }
  }

  line.add(sim.one_of(["", "\u{a0}", "#1", " # not 1\u{a0}280", "\r"]))
  text = shortest.replace("plantings 20 5 20", line)
  if is_unclear {
    expect mistake_in(text) == Mistake { line: 2, message: thousands_message }
  } else {
    expect Set.of(parse(text).plantings.map(plants => Int(plants))) == Set.of(typed)
  }
}

test "a planting with round thousands is refused for its space, and not for its zeros" {
  plantings = each("1\u{a0}000", "5 1\u{a0}000\u{a0}000")
  expect mistake_in(shortest.replace("20 5 20", plantings))
    == Mistake { line: 2, message: thousands_message }
}

test "on any other line, a no-break space before three digits is a space" {
  text = shortest + "trait 5% lot 1\u{a0}280\nmust-keep lot\u{a0}1\u{a0}280"
  expect parse(text).target.must_keep == ["lot 1 280"]
  expect mistake_in(shortest + "years 1\u{a0}280") == mistake_in(shortest + "years 1 280")
}

// Comments

const hash_message = "a name can't hold a #. Remove it, or put a space after it to start a comment"

test "a # starts a comment, unless it's a name's line and the first is followed by a digit" {
  lines = every_setting.lines().map(line => Text(line.cut('#').0.trim()))
  at = each(0..lines.size)
  (comment, is_numbered) = each(
    ("#0", true),
    ("#9", true),
    ("#12b # a remark", true),
    ("#", false),
    ("# 12", false),
    ("#\u{a0}12", false),
    ("##12", false),
    ("#first of #12", false),
    ("#/", false),
    ("#:", false),
    ("#\u{663}", false),
  )

  var commented = copy lines
  commented[at] = each("", "\u{a0}") + lines[at] + each("", " ") + comment
  text = commented.join("\n")
  if is_numbered and lines[at].cut(' ').0 is "trait" | "traits" | "must-keep" {
    expect mistake_in(text) == Mistake { line: at + 1, message: hash_message }
  } else {
    expect parse(text) == parse(every_setting)
  }
}

test "a name that's only a # and a number is refused for its #" {
  line = each("trait 5% #12", "traits 3 at 5% #12", "must-keep #12", "must-keep#12")
  expect mistake_in(shortest + line) == Mistake { line: 7, message: hash_message }
}

// Names

// Ways to type a name, and how each is printed. A table leaves out a direction mark, and shows any
// control character as U+FFFD.
const spellings: List<(Text, Text)> = [
  ("tall vines", "tall vines"),
  (" tall \t vines ", "tall vines"),
  ("tall vines # 12", "tall vines"),
  ("tall vines\u{200e}", "tall vines"),
  ("\u{200f} tall \u{61c} vines", "tall vines"),
  ("Tall vines", "Tall vines"),
  ("tallvines", "tallvines"),
  ("tall", "tall"),
  ("tall\u{1}", "tall\u{fffd}"),
  ("tall\u{2}", "tall\u{fffd}"),
]

test "traits are accepted until one would be printed with an earlier one's name" (count: u8) {
  var text = copy shortest, printed: List<Text> = ["purple pods"]
  for line in 7..=8 + Int(count) % 5 {
    (typed, name) = sim.one_of(spellings)
    text.add(
      "{sim.one_of(["trait 5%", "trait 40%", "traits 1 at 5%", "traits 9 at 1%"])} {typed}\n"
    )
    if printed.has(name) {
      expect mistake_in(text + "trait 5% purple pods")
        == Mistake { line, message: "the trait '{name}' was given twice" }
      return
    }

    printed.push(name)
    expect parse(text).groups.size == printed.size
  }
}

test "a name of only direction marks is refused just as a missing one is" {
  start = each("trait 5%", "trait 0%", "traits 3 at 5%", "traits x at 5", "must-keep")
  marks =
    each("\u{200e}", "\u{200f}", "\u{61c}") + each("", "\u{200e}", " \u{200f}", "\u{a0}\u{61c}")
  ending = each("", " # a remark") + "\nyears 0"
  expect mistake_in("{shortest}{start} {marks}{ending}") == mistake_in("{shortest}{start}{ending}")
}

// Traits that must be kept

test "must-keep finds a trait, above or below, just if their names would be printed alike" {
  (trait_typed, trait_name) = each(spellings)
  (typed, name) = each(spellings)
  (text, line) = each(
    ("{shortest}must-keep {typed}\ntrait 5% {trait_typed}", 7),
    ("{shortest}traits 3 at 5% {trait_typed}\nmust-keep {typed}", 8),
  )

  if name == trait_name {
    expect parse(text).target.must_keep == [name]
  } else {
    expect mistake_in(text) == Mistake { line, message: "no trait is named '{name}'" }
  }
}

test "a name that must be kept twice is refused, and otherwise the first unknown one is" {
  (first_typed, first) = each(spellings)
  (second_typed, second) = each(spellings)
  mistake = mistake_in("{shortest}must-keep {first_typed}\nmust-keep {second_typed}")
  if first == second {
    expect mistake == Mistake { line: 8, message: "must-keep '{first}' was given twice" }
  } else {
    expect mistake == Mistake { line: 7, message: "no trait is named '{first}'" }
  }
}

test "must-keep is last in the list of settings" {
  expect mistake_in("shelf life 5").message.ends_with("crossover, at-risk, shelf-life, must-keep")
}

// Plans and reserves

test "a plan reads back as it's described" (plan: Plan) {
  shelf_life = plan.reserve?.shelf_life else 1
  text = "{shortest}years 4294967295\nplan {plan.describe()}\nshelf-life {shelf_life}"
  expect parse(text).plans[1] == plan
}

test "a lone grower may have a reserve" {
  text = shortest.replace("growers 2", "growers 1") + "shelf-life 5\n"
  expect parse(text + "plan alone with reserve 5% every 1 year").plans[1]
    == Plan { reserve: Reserve { chance: 50_000, interval: 1, shelf_life: 5 } }
}

test "shelf-life is given once, and changes nothing without a reserve" {
  expect mistake_in("shelf-life 5\nshelf-life 5")
    == Mistake { line: 2, message: "shelf-life was given twice" }
  expect parse(shortest + "shelf-life 5") == parse(shortest)
}

test "a misshapen plan is shown a reserve if it has the word with or reserve" {
  words = each(
    "with",
    "reserve 25% every year",
    "with reserve 25% every year",
    "alone with reserve",
    "alone with 25% every year",
    "alone reserve 25% every year",
    "alone with reserve 25% every 5",
    "alone with reserve 25% every year renewed",
    "alone with reserve 25% every year replaced every year",
    "alone with reserve 25% every year renewed every year renewed every year",
    "alone with reserve 25% every year with reserve 25% every year",
    "star 5% every year with reserve 101% every year",
    "ring 101% every year with reserve 25%",
  )

  example = "plan alone with reserve 25% every year renewed every 10 years"
  expect mistake_in("plan {words}")
    == Mistake { line: 1, message: "expected a line like: {example}" }
}

test "any other misshapen plan is shown a ring" {
  words = each("", "alone renewed every year", "alone without reserves", "ring 5% # with reserve")
  expect mistake_in("plan {words}").message == "expected a line like: plan ring 10% every 3 years"
}

test "the first plan that would never swap is refused, wherever the years are given" (
  given: Count?,
  position: u8,
) {
  years = given else 30
  var lines = shortest.lines().map(line => Text(line)), too_long = List<(Text, Int)>()
  for _ in 0..1 + Sim.below(3) {
    interval = sim.one_of([1, years, min(years + 1, plan.max_count), plan.max_count])
    line = "plan {sim.one_of(["ring 10%", "pool 50%", "pool 0%"])} every {interval} years"
    lines.append([line, sim.one_of(["", "# a remark"])])
    if interval > years { too_long.push((line, interval)) }
  }

  if given is not none {
    lines.insert(Int(position) % (lines.size + 1), "years {years}")
  }

  text = lines.join("\n")
  (line, interval) = too_long.first() else {
    expect parse(text).years == years
    return
  }

  expect mistake_in(text) == Mistake {
    line: lines.find(line).map(index => index + 1),
    message: "this plan's first swap is in year {interval}, but the study ends in year {years}",
  }
}

test "late swaps and draws are refused plan by plan, the swap first" {
  (swap, draw, line, first) = each(
    (31, 32, 8, "swap is in year 31"),
    (32, 31, 8, "swap is in year 32"),
    (30, 1000, 8, "draw is in year 1000"),
    (30, 30, 9, "swap is in year 40"),
  )

  text = shortest + """
    shelf-life 5
    plan ring 5% every {swap} years with reserve 0% every {draw} years renewed every 99 years
    plan pool 5% every 40 years
    """

  expect mistake_in(text)
    == Mistake { line, message: "this plan's first {first}, but the study ends in year 30" }
}

// Which mistake in the whole study is reported first

test "shelf-life is asked for after any other missing line, and before settings that clash" {
  text = shortest.replace("alone", "ring 5% every year with reserve 5% every year")
  line = text.lines()[each(0..6)]
  expect mistake_in(text.replace(line, "")).message
    .starts_with("the study needs a line like: {line.cut(' ').0} ")
  expect mistake_in(text.replace("growers 2", each("growers 1", "growers 4294967295")))
    == Mistake { message: "the study needs a line like: shelf-life 10" }
}

test "an unknown name is reported after any missing line, and before settings that clash" {
  rest = shortest.replace("alone", "ring 5% every year with reserve 5% every year")
  text = "must-keep purple\n{rest}shelf-life 5"
  line = text.lines()[each(1..8)]
  expect mistake_in(text.replace(line, "")).message
    .starts_with("the study needs a line like: {line.cut(' ').0} ")
  expect mistake_in(text.replace("growers 2", each("growers 1", "growers 4294967295")))
    == Mistake { line: 1, message: "no trait is named 'purple'" }
}

test "any other mistake is reported before a swap or a draw that never comes" {
  (good, bad) = each(
    ("plan alone", "plan"),
    ("plan alone", "trait 5% purple pods"),
    ("selfing 5% 95%", ""),
    ("plan alone", "must-keep tall vines"),
    ("growers 2", "growers 1"),
    ("20 5", "2147483648"),
    ("shelf-life 5", "plan alone with reserve 5% every year"),
  )

  faulty = "{shortest}shelf-life 5".replace(good, bad)
  start = each("plan pool 5%", "plan alone with reserve 5%")
  expect mistake_in("{start} every 31 years\nplan ring 5% every year\n{faulty}")
    == mistake_in("{start} every 30 years\nplan ring 5% every year\n{faulty}")
}
