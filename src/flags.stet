// Finds the processes that can't know what to make.
import ./factory { Factory, Stage }

pub table Flag | label: Str {
  uninstructed | "No instructions"
  competing    | "Competing instructions"
}

pub fn flag_for(stage: Stage) -> Flag? {
  claim (result == :uninstructed) == (stage.role is :process(_) and stage.instructions.is_empty())
  claim (result == :competing) == (stage.role is :process(_) and has_two_senders(stage))

  if stage.role is not :process(_) { return none }
  first = stage.instructions.first() else return :uninstructed
  if stage.instructions.any(other => other.sender != first.sender) { :competing } else { none }
}

spec fn has_two_senders(stage: Stage) -> Bool {
  any one in stage.instructions {
    any other in stage.instructions { one.sender != other.sender }
  }
}

// Returns a sentence about each flagged process, in the order of the description.
pub fn warnings(factory: Factory) -> List<Text> {
  factory.stages.sorted_by(stage => stage.line).filter_map(stage => warning(factory, stage))
}

fn warning(factory: Factory, stage: Stage) -> Text? {
  problem = match try flag_for(stage) {
    :uninstructed => "nobody tells \"{stage.name}\" what to make"
    :competing => {
      senders = stage.instructions.map(instruction => "\"{factory.name_of(instruction.sender)}\"")
      "\"{stage.name}\" gets competing instructions from {senders.join(" and ")}"
    }
  }

  "line {stage.line}: {problem}"
}
