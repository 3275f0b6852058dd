import ./analysis { Analysis }
import ./capacity
import ./header
import ./helpers { analyzed }
import ./samples { Sample, Variation }

// Returns the bottleneck's name, when the shop takes 100 a day from these sections.
fn name_in(sections: [Text]) -> Text? {
  (factory, figured) = analyzed("customer Shop\ndemand 100 per day\n{sections.join("\n")}")
  figured.bottleneck.map(found => factory.stages[found.stage].name)
}

fn process(name: Str, work: Str, user: Str) -> Text {
  "process {name}\nwork {work}\nstations 1\nfeeds {user}"
}

test "a tie goes to the process that's listed first, wherever it is in the flow" {
  (cut, pack) = (process("Cut", "1 min", each("Pack", "Shop")), process("Pack", "60 s", "Shop"))
  expect name_in([cut, pack]) == "Cut" and name_in([pack, cut]) == "Pack"
}

test "the bottleneck may be off the slowest branch, and needn't be overloaded" {
  slowest = process("Pack", "2 s", "Shop")
  expect name_in([slowest, process("Stamp", "1 s", "Shop: 3")]) == "Stamp"
}

test "a load of zero, or no load, makes no bottleneck" {
  expect name_in([process("Ship", "0 s", "Shop"), "process Cut\nwork 9 h\nfeeds Ship"]) is none
}

fn at_demand(description: Str, daily: Fraction) -> Analysis {
  analyzed(description.replace("demand 6 per day", "demand {daily.top}/{daily.bottom} per day")).1
}

test "the factory keeps up with the bottleneck's figure, and not with any more" (
  drawn: List<Sample>,
  variation: Variation,
  tiny: u32,
) {
  description = samples.describe(samples.items(drawn), Variation { ..variation, period: :day })
  found = at_demand(description, whole(6)).bottleneck else return
  expect not at_demand(description, found.deliveries).loads.any(capacity.is_overloaded)

  more = found.deliveries.plus(whole(1).over(whole(u64(tiny) + 1)))
  expect capacity.is_overloaded(at_demand(description, more).loads[found.stage])
}

test "no process is overloaded at the deliveries that the header shows" (
  drawn: List<Sample>,
  variation: Variation,
) {
  description = samples.describe(samples.items(drawn), Variation { ..variation, period: :day })
  (factory, figured) = analyzed(description)
  details = header.summarize(factory, figured).details
  (_, some(rest)) = details.cut_text(" limits deliveries to ") else return
  shown = fraction.parse(rest.cut(' ').0.replace("≈", "").replace(",", ""))
    else panic("the header gives a figure")
  expect not at_demand(description, shown).loads.any(capacity.is_overloaded)
}
