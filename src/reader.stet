// Turns a description into a Factory, by following its names and putting its stages in flow order.
import graph
import unicode
import ./factory { Calendar, Factory, Feed, Instruction, Party, Planner, Process, Role, Stage }
import ./fraction { Positive, whole }
import ./outline { Detail, Keyword, Mistake, Section }
import ./values

const default_title = "Value stream map"

// A section's `feeds` and `told by` lines. `user` and `sender` are still positions among the
// sections, and `quantity` is as it was written.
data FeedLink { user: Size, quantity: Text?, detail: Detail }
data SenderLink { sender: Size, means: Text, detail: Detail }
data Links { feeds: List<FeedLink>, senders: List<SenderLink> }

pub fn read(description: Str) -> Factory {
  found = outline.read(description)
  sections = found.sections
  calendar = values.read_calendar(found.preamble)
  check_customer(sections)
  links = link_sections(sections)

  stage_order = flow_order(sections, links)
  planner_order = positions(sections).filter(at => sections[at].kind is :planner)
  var parties = Map<Int, Party>()
  for place, at in stage_order { parties[at] = :stage(place) }
  for place, at in planner_order { parties[at] = :planner(place) }

  customer = sections[stage_order[0]]
  demand = values.demand(required(customer, :demand), calendar)
  stages = stage_order.map(at => Stage {
    name: sections[at].name,
    line: sections[at].line,
    role: role(sections[at], calendar, demand.daily),
    feeds: links[at].feeds.map(link => feed(link, parties)),
    instructions: instructions(links[at].senders, parties),
  })

  planners = planner_order.map(at => Planner {
    name: sections[at].name,
    instructions: instructions(links[at].senders, parties),
  })

  title: Text = found.preamble.detail(:title)?.value else default_title
  Factory { title, calendar, demand_period: demand.period, stages, planners }
}

fn positions(sections: [Section]) -> List<Int> { List.filled_by(sections.size, at => at) }

fn check_customer(sections: [Section]) {
  customers = sections.filter(section => section.kind is :customer)
  if customers.is_empty() { fail Mistake { line: none, message: "there's no customer" } }
  if customers.get(1) is some(second) {
    fail second.mistake("is a second customer, and a map has just one")
  }

  if not sections.any(section => section.kind is :process | :stock) {
    fail Mistake { line: none, message: "there's no process or stock to draw" }
  }
}

fn link_sections(sections: [Section]) -> List<Links> {
  var by_name = Map<Text, Size>()
  for at, section in sections {
    key = unicode.name_key(section.name)
    if by_name.get(key) is some(first) {
      fail section.mistake("has a name that's already used on line {sections[first].line}")
    }

    by_name[key] = at
  }

  positions(sections).map(at => Links {
    feeds: link_feeds(sections[at], sections, by_name),
    senders: link_senders(sections[at], at, by_name),
  })
}

fn link_feeds(section: Section, sections: [Section], by_name: Map<Text, Size>) -> List<FeedLink> {
  var links = List<FeedLink>(), named_on = Map<Size, Int>()
  for detail in section.details {
    if detail.keyword is not :feeds { continue }
    (name, quantity) = detail.value.cut(':')
    user = look_up_once(name.trim(), detail, by_name, edit named_on)
    links.push(FeedLink { user, quantity: quantity?.trim(), detail })
  }

  if links.is_empty() and section.kind.keywords.has(:feeds) {
    fail section.mistake("needs a \"feeds\" line, to say where its parts go")
  }

  if links.first_where(link => sections[link.user].kind is :planner | :supplier) is some(link) {
    fail link.detail.mistake("parts can't go to a {sections[link.user].kind.name}")
  }

  links
}

// `at` is the section's own position.
fn link_senders(section: Section, at: Int, by_name: Map<Text, Size>) -> List<SenderLink> {
  var links = List<SenderLink>(), named_on = Map<Size, Int>()
  for detail in section.details {
    if detail.keyword is not :told_by { continue }
    (name, after) = detail.value.cut(':')
    means = after?.trim() else ""
    if has_stray_colon(means) {
      fail detail.mistake(
        "each sender needs its own line, so a second colon can only stand between digits, as in 6:30"
      )
    }

    sender = look_up_once(name.trim(), detail, by_name, edit named_on)
    links.push(SenderLink { sender, means, detail })
  }

  if links.first_where(link => link.sender == at) is some(link) {
    fail link.detail.mistake("a {section.kind.name} can't be told by itself")
  }

  links
}

// Returns the section that has this name. `named_on` keeps the line that named each one so far.
fn look_up_once(
  name: Str,
  detail: Detail,
  by_name: Map<Text, Size>,
  edit named_on: Map<Size, Int>,
) -> Size {
  found =
    by_name.get(unicode.name_key(name)) else fail detail.mistake("nothing is named \"{name}\"")
  if named_on.get(found) is some(line) {
    fail detail.mistake("\"{name}\" was already named on line {line}")
  }

  named_on[found] = detail.line
  found
}

// A colon that isn't between two digits, as a time of day's is, may follow another sender's name.
fn has_stray_colon(means: Str) -> Bool {
  letters = means.char_list()
  any at, letter in letters {
    letter == ':' and not (is_digit_at(letters, at - 1) and is_digit_at(letters, at + 1))
  }
}

fn is_digit_at(letters: [Char], at: Int) -> Bool {
  letters.get(at) is some(letter) and unicode.is_digit(letter)
}

// Returns the sections that handle material, each after all that it feeds. The search starts from
// the end of the file, so the branch that's listed first comes last, where it wins a tie for
// slowest.
fn flow_order(sections: [Section], links: [Links]) -> List<Int> {
  stages = positions(sections).filter(at => sections[at].kind is not :planner).reversed()
  edges = stages.flat_map(at => links[at].feeds.map(link => (at, Int(link.user))))
  match graph.dependency_order(stages, edges) {
    :sorted(order) => order
    :cycle(members) => {
      first = sections[members[0]]
      names = members.map(at => sections[at].name).join(" → ")
      fail first.mistake("feeds itself: {names} → {first.name}")
    }
  }
}

fn role(section: Section, calendar: Calendar, daily_demand: Positive) -> Role {
  match section.kind {
    :supplier =>
      :supplier(section.detail(:delivery).map(detail => values.delivery_days(detail, calendar)))
    :process => :process(process(section))
    :stock => {
      detail = required(section, :count)
      :stock(values.part_count(detail.value, detail))
    }
    :customer => :customer(daily_demand)
    :planner | :preamble => panic("only a section that handles material becomes a stage")
  }
}

fn process(section: Section) -> Process {
  Process {
    seconds: values.seconds(required(section, :work)),
    stations: section.detail(:stations).map(detail => values.stations(detail)),
    uptime: section.detail(:uptime).map(detail => values.uptime(detail)),
    scrap: section.detail(:scrap).map(detail => values.scrap(detail)),
    changeover: section.detail(:changeover).map(detail => values.changeover(detail)),
  }
}

fn required(section: Section, keyword: Keyword) -> read Detail {
  section.detail(keyword) else fail section.mistake("needs a \"{keyword.spelling}\" line")
}

fn feed(link: FeedLink, parties: Map<Int, Party>) -> Feed {
  :stage(user) = parties[link.user] else panic("parts never go to a planner")
  quantity: Positive = if link.quantity is some(digits) {
    values.quantity(digits, link.detail)
  } else {
    whole(1)
  }

  Feed { user, quantity }
}

fn instructions(senders: [SenderLink], parties: Map<Int, Party>) -> List<Instruction> {
  senders.map(link => Instruction { sender: parties[link.sender], means: link.means })
}
