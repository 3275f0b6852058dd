// A factory as a planner describes it: what material passes through, and who gives orders.
import ./fraction { Fraction, Positive, whole }

// How long the factory works. Every day on a map is a working day.
pub data Calendar { day_seconds: Positive, week_days: Positive, month_days: Positive }

// What the customer's demand is given for.
pub type Period = day | week | month

// How many parts a process works on at once.
pub type Stations = Positive where it.is_whole()

// The share of the day that a station runs.
pub type Uptime = Positive where it.is_at_most(whole(1))

// The share of its started parts that a process throws away.
pub type Scrap = Fraction where not whole(1).is_at_most(it)

// One station loses `seconds` for every so many `parts` that are started.
pub data Changeover { seconds: Fraction, parts: Positive }

// `seconds` is the work on one part. The rest are none if the description doesn't give them.
pub data Process {
  seconds: Fraction,
  stations: Stations? = none,
  uptime: Uptime? = none,
  scrap: Scrap? = none,
  changeover: Changeover? = none,
}

pub type Role =
  | supplier(delivery_days: Fraction?)
  | process(Process)
  | stock(count: Fraction)
  | customer(daily_demand: Positive)

// Each part that the stage `user` starts, holds or buys takes `quantity` parts from this stage.
pub data Feed { user: Size, quantity: Positive }

// Someone who gives or takes orders, by position in the factory's stages or planners.
pub type Party = stage(Size) | planner(Size)

// `means` says how the order arrives, such as "weekly schedule", and may be empty.
pub data Instruction { sender: Party, means: Text }

// Something that material passes through. `line` is where the description introduces it.
pub data Stage {
  name: Text,
  line: Int,
  role: Role,
  feeds: List<Feed>,
  instructions: List<Instruction>,
}

// An office or a system that handles orders and no material.
pub data Planner { name: Text, instructions: List<Instruction> }

// The customer comes first, and every other stage comes after all the stages that it feeds.
pub type Stages = List<Stage> where is_in_flow_order(it)

pub fn is_in_flow_order(stages: [Stage]) -> Bool {
  stages.size > 0 and every at in 0..stages.size {
    (stages[at].role is :customer(_)) == (at == 0)
      and stages[at].feeds.is_empty() == (at == 0)
      and stages[at].feeds.all(feed => feed.user < at)
  }
}

pub data Factory {
  title: Text,
  calendar: Calendar,
  demand_period: Period,
  stages: Stages,
  planners: List<Planner>,
}

pub fn Factory.name_of(self, party: Party) -> Str {
  match party {
    :stage(at) => @stages[at].name
    :planner(at) => @planners[at].name
  }
}

// The positions of the stages, in the order of the description.
pub fn Factory.listing(self) -> List<Size> {
  List.filled_by(@stages.size, at => Size(at)).sorted_by(at => @stages[at].line)
}
