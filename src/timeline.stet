// The stepped line beneath the slowest branch, which is high while a part waits and low while it's
// worked on.
import ./factory { Stage }
import ./layout { Box }

// The room between the lowest box and a wait, and between a wait and work.
pub const clearance = 78
pub const step_height = 40

pub type Activity = work | wait

pub data Step { stage: Size, activity: Activity, left: Int, right: Int, y: Int }

pub spec fn is_beneath(step: Step, box: Box) -> Bool {
  step.left == box.left and step.right == box.right and step.y > box.bottom
}

// The customer gets no step, and nor does a supplier that gives no delivery time.
pub fn steps(branch: [Size], stages: [Stage], boxes: [Box]) -> List<Step> {
  require stages.size <= boxes.size, every at in branch { at < stages.size }
  claim result.map(step => step.stage)
    == branch.filter(at => stages[at].role is :process(_) | :stock(_) | :supplier(some(_)))
  claim every step in result {
    step.stage < stages.size
      and is_beneath(step, boxes[step.stage])
      and (step.activity is :work) == (stages[step.stage].role is :process(_))
  }

  top = floor(boxes) + clearance
  branch.filter(at => stages[at].role is :process(_) | :stock(_) | :supplier(some(_))).map(at => {
    is_work = stages[at].role is :process(_)
    Step {
      stage: at,
      activity: if is_work { :work } else { :wait },
      left: boxes[at].left,
      right: boxes[at].right,
      y: if is_work { top + step_height } else { top },
    }
  })
}

pub fn floor(boxes: [Box]) -> Int {
  claim every box in boxes { box.bottom <= result }

  var lowest = 0
  for box in boxes { lowest = max(lowest, box.bottom) }
  lowest
}
