// Makes up the words of plans, for tests that generate studies.
import sim

pub fn any_share() -> Text {
  round = sim.one_of(["0%", "50%", "100%"])
  odd = sim.one_of(["0.0001%", "99.9999%", "{Sim.below(100)}%", "{Sim.below(30)}%"])
  sim.one_of([round, odd])
}

pub fn any_swap(longest_interval: Int) -> Text {
  "{sim.one_of(["ring", "pool"])} {any_schedule(longest_interval)}"
}

pub fn any_reserve(longest_interval: Int, longest_renewal: Int = 25) -> Text {
  "with reserve {any_schedule(longest_interval)}"
    + sim.one_of(["", " renewed every {1 + Sim.below(longest_renewal)} years"])
}

fn any_schedule(longest: Int) -> Text {
  interval = sim.one_of([longest, 1 + Sim.below(longest), 1 + Sim.below(min(longest, 3))])
  "{any_share()} every {interval} years"
}
