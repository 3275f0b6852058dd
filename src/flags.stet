// Finds the processes that can't know what to make, and warns of those and of any that can't keep
// up.
import ./analysis { Analysis, Workload }
import ./factory { Factory, Stage }
import ./figures

pub table Flag | label: Str {
  uninstructed | "No instructions"
  competing    | "Competing instructions"
}

pub fn flag_for(stage: Stage) -> Flag? {
  claim (result == :uninstructed) == (stage.role is :process(_) and stage.instructions.is_empty())
  claim (result == :competing) == (stage.role is :process(_) and has_two_senders(stage))

  if stage.role is not :process(_) { return none }
  first = stage.instructions.first() else return :uninstructed
  if stage.instructions.any(other => other.sender != first.sender) { :competing } else { none }
}

spec fn has_two_senders(stage: Stage) -> Bool {
  any one in stage.instructions {
    any other in stage.instructions { one.sender != other.sender }
  }
}

// Returns a sentence about each problem that a process has, in the order of the description.
pub fn warnings(factory: Factory, figured: Analysis) -> List<Text> {
  var found = List<Text>()
  for at in factory.listing() {
    workload = figured.workload(factory, at) else continue
    stage = factory.stages[at]
    for problem in [confusion(factory, stage), overload(stage.name, workload)] {
      if problem is some(words) { found.push("line {stage.line}: {words}") }
    }
  }

  found
}

fn confusion(factory: Factory, stage: Stage) -> Text? {
  match try flag_for(stage) {
    :uninstructed => "nobody tells \"{stage.name}\" what to make"
    :competing => {
      senders = stage.instructions.map(instruction => "\"{factory.name_of(instruction.sender)}\"")
      "\"{stage.name}\" gets competing instructions from {senders.join(" and ")}"
    }
  }
}

fn overload(name: Str, workload: Workload) -> Text? {
  stations = try workload.process.stations
  if not workload.is_overloaded() { return none }
  (needs, has) = (figures.number(workload.stations_needed()), figures.number(stations))
  "\"{name}\" is overloaded: it needs {needs} stations and has {has}"
}
