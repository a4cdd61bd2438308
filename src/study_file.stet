// Reads a study, which has one setting on each line. README.md describes them.
import unicode
import ./plan { Count, Plan, Reserve, Route, Swap }
import ./share { Share }
import ./study { Scope, Study, Target, TraitGroup }

// It has no line if the mistake is in the study as a whole.
pub data Mistake { line: Int? = none, message: Text }

table Keyword | word: Str     | example: Str                   | repeats: Bool = false {
  growers     | "growers"     | "growers 6"
  years       | "years"       | "years 30"
  plantings   | "plantings"   | "plantings 10 20 40"
  selfing     | "selfing"     | "selfing 5% 95%"
  one_trait   | "trait"       | "trait 5% purple pods"         | true
  traits      | "traits"      | "traits 20 at 5% unseen genes" | true
  plan        | "plan"        | "plan ring 10% every 3 years"  | true
  target      | "target"      | "target every grower keeps 80% of traits in 90% of trials"
  chromosomes | "chromosomes" | "chromosomes 11"
  crossover   | "crossover"   | "crossover 10%"
  at_risk     | "at-risk"     | "at-risk 3"
  shelf_life  | "shelf-life"  | "shelf-life 10"
  must_keep   | "must-keep"   | "must-keep purple pods"        | true
}

// Text that's pasted from an email may have these, which look like any other space.
const no_break_space = "\u{a0}"

const ascii_digits = ascii_set("0123456789")

const reserve_example = "plan alone with reserve 25% every year renewed every 10 years"

// A plan can't be checked until the study's length is known, so it keeps its line's number.
data ListedPlan { line: Int, swap: Swap?, reserve: ListedReserve? = none }

// A reserve's shelf life is on another line, which may come later.
data ListedReserve { chance: Share, interval: Count, renewal: Count? }

// The settings that have been read so far.
type Draft {
  seen: Set<Keyword> = Set(),
  growers: Count? = none,
  years: Count = 30,
  plantings: List<Count> = [],
  selfing_rates: List<Share> = [],
  plans: List<ListedPlan> = [],
  groups: List<TraitGroup> = [],
  group_names: Set<Text> = Set(),
  chromosomes: Count = 10,
  crossover: Share = 100_000,
  at_risk: Count = 3,
  target: Target? = none,
  shelf_life: Count? = none,

  // The line of each `must-keep` name, whose trait may come later.
  must_keep: Map<Text, Int> = Map(),
}
  claim @crossover <= 500_000 and every group in @groups { group.frequency > 0 }
  claim have_names(@groups)
  claim have_own_names(@groups) and every group in @groups { @group_names.has(group.name) }
  claim every name in @group_names {
    any group in @groups { group.name == name }
  }

pub fn parse(text: Str) -> Study {
  claim if succeeds { is_complete(result) and is_possible(result) }
  claim if succeeds { have_names(result.groups) }
  claim if succeeds { have_own_names(result.groups) }
  claim if succeeds { names_known_traits(result) }
  claim if succeeds { starts_plans_in_time(result) }

  var draft = Draft {}
  for index, line in text.trim_prefix("\u{feff}").lines() {
    parts = unicode.split_where(line, c => is_unusual_break(c)).filter(part => not part.is_blank())
    if parts.size > 1 {
      fail Mistake {
        line: index + 1,
        message: "it goes on after an unusual line break. Retype that with Enter",
      }
    }

    content = parts.first() else continue
    draft.add(index + 1, content) catch e { fail Mistake { line: index + 1, message: e.message } }
  }

  draft.finish()
}

// Some editors start a new line at these characters, and others don't. So what follows one may be
// meant as a setting, or as more of a name or a comment.
fn is_unusual_break(c: Char) -> Bool {
  c is '\r' | '\u{b}' | '\u{c}' | '\u{85}' | '\u{2028}' | '\u{2029}'
}

// It has something of each kind that there has to be.
spec fn is_complete(study: Study) -> Bool {
  study.plantings.size > 0
    and study.selfing_rates.size > 0
    and study.plans.size > 0
    and study.groups.size > 0
}

// It asks for nothing that the trials can't do.
spec fn is_possible(study: Study) -> Bool {
  (every plants in study.plantings { study.growers * plants <= plan.max_count })
    and (every listed in study.plans { listed.swap is none or study.growers > 1 })
    and (every group in study.groups { group.frequency > 0 })
    and study.crossover <= 500_000
}

// So a misspelled name never leaves the target easier than the librarian meant.
spec fn names_known_traits(study: Study) -> Bool {
  every name in study.target.must_keep {
    any group in study.groups { group.name == name }
  }
}

// It reaches the year of each plan's first swap, and of its first draw.
spec fn starts_plans_in_time(study: Study) -> Bool {
  every listed in study.plans {
    (if listed.swap is some(swap) { swap.interval <= study.years })
      and (if listed.reserve is some(reserve) { reserve.interval <= study.years })
  }
}

spec fn have_names(groups: [TraitGroup]) -> Bool {
  every group in groups { group.name.size > 0 }
}

spec fn have_own_names(groups: [TraitGroup]) -> Bool {
  every k in 0..groups.size {
    every earlier in 0..k { groups[earlier].name != groups[k].name }
  }
}

fn Draft.add(edit self, line: Int, content: Str) {
  setting = find_setting(content) else return
  @mark_given(setting.keyword)
  @read_values(line, setting.keyword, setting.text.words().list()[1..])
}

// Fails if it has been given already, and may not be repeated.
fn Draft.mark_given(edit self, keyword: Keyword) {
  if @seen.has(keyword) and not keyword.repeats {
    fail Mistake { message: "{keyword.word} was given twice" }
  }

  @seen.add(keyword)
}

// `rest` has the words after the keyword.
fn Draft.read_values(edit self, line: Int, keyword: Keyword, rest: [Str]) {
  match (keyword, rest) {
    (:growers, [count]) => @growers = read_count(count)
    (:years, [count]) => @years = read_count(count)
    (:plantings, [_, ..]) => @plantings = rest.map(count => read_count(count))
    (:selfing, [_, ..]) => @selfing_rates = rest.map(rate => read_share(rate))
    (:one_trait, [frequency, ..]) =>
      @add_group(read_group("1", frequency, keyword.read_name(rest[1..])))
    (:traits, [count, "at", frequency, ..]) =>
      @add_group(read_group(count, frequency, keyword.read_name(rest[3..])))
    (:plan, _) => @plans.push(read_plan(line, rest) else fail misshapen_plan(rest))
    (:target, _) => @target = read_target(rest) else fail keyword.misshapen()
    (:chromosomes, [count]) => @chromosomes = read_count(count)
    (:crossover, [chance]) => @crossover = read_crossover(chance)
    (:at_risk, [count]) => @at_risk = read_count(count)
    (:shelf_life, [count]) => @shelf_life = read_count(count)
    (:must_keep, _) => @add_must_keep(line, keyword.read_name(rest))
    else => fail keyword.misshapen()
  }
}

// Its text starts with the keyword, and has no comment and only ordinary spaces.
data SettingLine { keyword: Keyword, text: Text }

// Returns none if the line has nothing but spaces and a comment.
fn find_setting(content: Str) -> SettingLine? {
  (typed, comment) = content.cut('#')
  text = typed.replace(no_break_space, " ")
  keyword = read_keyword(try text.words().first())
  keyword.refuse_if_ambiguous(typed, comment)
  SettingLine { keyword, text }
}

fn read_keyword(word: Str) -> Keyword {
  Keyword.all.first_where(keyword => keyword.word == word) else {
    known = Keyword.all.map(keyword => keyword.word).join(", ")
    fail Mistake { message: "'{word}' isn't a setting. The settings are {known}" }
  }
}

// Fails if cutting the comment or replacing no-break spaces may have changed what was meant.
fn Keyword.refuse_if_ambiguous(self, typed: Str, comment: Str?) {
  match self {
    // In "accession #12", the number was probably meant as part of the name.
    :one_trait | :traits | :must_keep if comment?.get(0) is some('0'..='9') => fail Mistake {
      message: "a name can't hold a #. Remove it, or put a space after it to start a comment",
    }
    :plantings if may_mark_thousands(typed) => fail Mistake {
      message: "a no-break space before three digits may mark thousands. "
        + "Remove it, or retype it as an ordinary space",
    }
    else => {}
  }
}

// A spreadsheet may write 1,280 with a no-break space in place of the comma.
fn may_mark_thousands(setting: Str) -> Bool {
  var follows_digit = false
  for piece in setting.split_text(no_break_space) {
    if follows_digit and piece.bytes.skip(0, ascii_digits) == 3 { return true }
    follows_digit = piece.bytes.last() is some('0'..='9')
  }

  false
}

fn Draft.add_group(edit self, take group: TraitGroup) {
  proved require group.frequency > 0, group.name.size > 0

  if @group_names.has(group.name) {
    fail Mistake { message: "the trait '{group.name}' was given twice" }
  }

  @group_names.add(group.name)
  @groups.push(group)
}

fn Draft.add_must_keep(edit self, line: Int, name: Str) {
  if @must_keep.has(name) {
    fail Mistake { message: "must-keep '{name}' was given twice" }
  }

  @must_keep[name] = line
}

fn Draft.finish(take self) -> Study {
  growers = @growers else fail Keyword.growers.missing()
  if @plantings.is_empty() { fail Keyword.plantings.missing() }
  if @selfing_rates.is_empty() { fail Keyword.selfing.missing() }
  if @groups.is_empty() { fail Keyword.one_trait.missing() }
  if @plans.is_empty() { fail Keyword.plan.missing() }
  target = @target else fail Keyword.target.missing()
  plans = @plans.map(listed => listed.finish(@shelf_life))

  for name, line in @must_keep {
    if not @group_names.has(name) { fail Mistake { line, message: "no trait is named '{name}'" } }
  }

  if growers == 1 and @plans.any(listed => listed.swap is not none) {
    fail Mistake { message: "swapping seed takes at least two growers" }
  }

  if @plantings.any(plants => plants > plan.max_count / growers) {
    fail Mistake {
      message: "the gardens can't hold more than {plan.max_count.with_commas()} plants in all",
    }
  }

  for listed in @plans {
    if listed.swap is some(swap) and swap.interval > @years {
      fail listed.starts_too_late("swap", swap.interval, @years)
    }

    if listed.reserve is some(reserve) and reserve.interval > @years {
      fail listed.starts_too_late("draw", reserve.interval, @years)
    }
  }

  @plantings.sort()
  @plantings.dedup()
  Study {
    growers,
    years: @years,
    plantings: @plantings,
    selfing_rates: @selfing_rates,
    plans,
    groups: @groups,
    chromosomes: @chromosomes,
    crossover: @crossover,
    at_risk: @at_risk,
    target: Target { ..target, must_keep: @must_keep.keys() },
  }
}

fn ListedPlan.finish(self, shelf_life: Count?) -> Plan {
  ListedReserve { chance, interval, renewal } = @reserve else return Plan { swap: @swap }
  years = shelf_life else fail Keyword.shelf_life.missing()
  Plan { swap: @swap, reserve: Reserve { chance, interval, renewal, shelf_life: years } }
}

fn ListedPlan.starts_too_late(self, event: Str, first_year: Count, years: Count) -> Mistake {
  Mistake {
    line: @line,
    message: "this plan's first {event} is in year {first_year}, "
      + "but the study ends in year {years}",
  }
}

fn misshapen_plan(words: [Str]) -> Mistake {
  if words.has("with") or words.has("reserve") {
    Mistake { message: "expected a line like: {reserve_example}" }
  } else {
    Keyword.plan.misshapen()
  }
}

fn Keyword.misshapen(self) -> Mistake { Mistake { message: "expected a line like: {@example}" } }

fn Keyword.missing(self) -> Mistake {
  Mistake { message: "the study needs a line like: {@example}" }
}

fn read_group(count: Str, frequency: Str, name: Str) -> TraitGroup {
  group = TraitGroup { name, count: read_count(count), frequency: read_share(frequency) }
  if group.frequency == 0 {
    fail Mistake { message: "a trait at 0% isn't there to be kept" }
  }

  group
}

// Returns a name as it would be printed. The report's tables leave out some invisible characters
// and replace others, so names that were typed differently can be printed alike, or not at all.
fn Keyword.read_name(self, words: [Str]) -> Text {
  name = unicode.format_table([[words.join(" ")]], []).words().list().join(" ")
  if name.is_empty() { fail @misshapen() }
  name
}

// Returns none if the words don't have the shape of a plan, even if a number is wrong too.
fn read_plan(line: Int, words: [Str]) -> ListedPlan? {
  (swap_words, after_swap) = try cut_swap(words)
  if after_swap.is_empty() { return ListedPlan { line, swap: read_swap(swap_words) } }

  ["with", "reserve", chance, ..] = after_swap else return none
  (interval, after_interval) = try cut_interval(after_swap[3..])
  (renewal, []) = (try cut_renewal(after_interval)) else return none
  ListedPlan {
    line,
    swap: read_swap(swap_words),
    reserve: ListedReserve {
      chance: read_share(chance),
      interval: read_count(interval),
      renewal: renewal.map(years => read_count(years)),
    },
  }
}

// A swap's numbers aren't read until the rest of its plan is known to have the right shape.
data SwapWords { route: Route, chance: Str, interval: Str }

// Returns the swap that a plan starts with, unless that's `alone`, and the words after it.
fn cut_swap(words: [Str]) -> (SwapWords?, [Str])? {
  if words is ["alone", ..] { return (none, words[1..]) }
  [route, chance, ..] = words else return none
  (interval, rest) = try cut_interval(words[2..])
  (SwapWords { route: try Route.from_name(route), chance, interval }, rest)
}

// Returns the number in a leading "renewed every 5 years", if there is one, and the words after it.
fn cut_renewal(words: [Str]) -> (Str?, [Str])? {
  ["renewed", ..] = words else return (none, words)
  (renewal, rest) = try cut_interval(words[1..])
  (renewal, rest)
}

// Returns the number in a leading "every 5 years", and the words after that phrase.
fn cut_interval(words: [Str]) -> (Str, [Str])? {
  match words {
    ["every", interval, "year" | "years", ..] => (interval, words[3..])
    ["every", "year", ..] => ("1", words[2..])
    else => none
  }
}

fn read_swap(words: SwapWords?) -> Swap? {
  SwapWords { route, chance, interval } = try words
  Swap { route, chance: read_share(chance), interval: read_count(interval) }
}

// Returns none if the words don't have the shape of a target.
fn read_target(words: [Str]) -> Target? {
  [article, noun, "keeps", traits, "of", "traits", "in", trials, "of", "trials"] =
    words else return none
  scope = try Scope.all.first_where(scope => scope.phrase == "{article} {noun}")
  Target { scope, traits: read_share(traits), trials: read_share(trials) }
}

fn read_crossover(word: Str) -> Share {
  chance = read_share(word)
  if chance > share.whole / 2 {
    fail Mistake { message: "crossover can't be over 50%, at which traits are already unlinked" }
  }

  chance
}

fn read_count(word: Str) -> Count {
  if word.parse_digits(10) is some(number) and Count.of(number) is some(count) { return count }
  fail Mistake {
    message: "'{word}' isn't a whole number from 1 to {plan.max_count}, in digits alone",
  }
}

fn read_share(word: Str) -> Share {
  share.parse(word) else fail Mistake {
    message: "'{word}' isn't a percentage from 0% to 100%, with at most four decimal places",
  }
}
