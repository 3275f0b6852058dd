// Splits a description into sections. A line such as "process Weld" opens one, and the lines up to
// the next such line are its details. This module knows which keyword may go where, and leaves the
// values as text.
import unicode

// Something that's wrong with a description. It has no line if something is missing altogether.
pub data Mistake { line: Int?, message: Text }

// A preamble is whatever comes before the first named section.
pub table Kind | keywords: List<Keyword> {
  preamble     | [:title, :day, :week, :month]
  customer     | [:demand]
  planner      | [:told_by]
  supplier     | [:delivery, :feeds, :told_by]
  process      | [:work, :stations, :uptime, :scrap, :changeover, :feeds, :told_by]
  stock        | [:count, :feeds]
}

pub table Keyword | spelling: Str | may_repeat: Bool {
  title           | "title"       | false
  day             | "day"         | false
  week            | "week"        | false
  month           | "month"       | false
  demand          | "demand"      | false
  work            | "work"        | false
  stations        | "stations"    | false
  uptime          | "uptime"      | false
  scrap           | "scrap"       | false
  changeover      | "changeover"  | false
  count           | "count"       | false
  delivery        | "delivery"    | false
  feeds           | "feeds"       | true
  told_by         | "told by"     | true
}

pub data Detail { keyword: Keyword, value: Text, line: Int }
pub data Section { kind: Kind, name: Text, line: Int, details: List<Detail> = [] }
pub data Outline { preamble: Section, sections: List<Section> }

pub fn Detail.mistake(self, message: Str) -> Mistake { Mistake { line: @line, message } }

pub fn Section.mistake(self, message: Str) -> Mistake {
  Mistake { line: @line, message: "{@kind.name} \"{@name}\" {message}" }
}

pub fn Section.detail(self, keyword: Keyword) -> read Detail? {
  @details.first_where(detail => detail.keyword == keyword)
}

pub fn decode(bytes: [u8]) -> Str {
  if bytes.utf8() is some(description) { return description }
  stray = bytes.find_invalid_utf8() else panic("the bytes aren't UTF-8")
  line = plain_text(bytes[..stray + 1].utf8_lossy()).lines().size
  fail Mistake { line, message: "the description isn't UTF-8 text" }
}

pub fn read(description: Str) -> Outline {
  var preamble = Section { kind: :preamble, name: "", line: 1 }, sections = List<Section>()
  for index, raw in plain_text(description).trim_prefix("\u{FEFF}").lines() {
    line = index + 1
    text = unicode.words(raw).join(" ")
    if text.is_empty() or text.starts_with("#") { continue }

    if read_heading(text, line) is some(section) {
      sections.push(section)
    } else if edit sections.last() is some(section) {
      section.add(read_detail(text, line))
    } else {
      preamble.add(read_detail(text, line))
    }
  }

  Outline { preamble, sections }
}

// As in an editor, a carriage return ends a line even if no line feed follows it. Direction marks
// are dropped first, since one may stand between the two.
fn plain_text(text: Str) -> Text {
  unicode.split_where(text, is_direction_mark).join("").replace("\r\n", "\n").replace("\r", "\n")
}

// These are invisible, and can reorder all that follows a name on its line of the map.
fn is_direction_mark(letter: Char) -> Bool {
  letter is '\u{202A}'..='\u{202E}' | '\u{2066}'..='\u{2069}'
}

// Returns what follows `keyword`, if the text starts with it as a whole word.
fn after(text: Str, keyword: Str) -> Text? {
  rest = try text.strip_prefix(keyword)
  if rest.is_empty() { return "" }
  try rest.strip_prefix(" ")
}

fn read_heading(text: Str, line: Int) -> Section? {
  (word, rest) = text.cut(' ')
  kind = try Kind.from_name(word)
  if kind is :preamble { return none }

  name = rest else fail Mistake { line, message: "this {kind.name} needs a name" }
  if name.contains(":") {
    fail Mistake { line, message: "a name can't have a colon in it" }
  }

  Section { kind, name, line }
}

fn read_detail(text: Str, line: Int) -> Detail {
  for keyword in Keyword.all {
    value = after(text, keyword.spelling) else continue
    if value.is_empty() {
      fail Mistake { line, message: "\"{keyword.spelling}\" needs a value" }
    }

    return Detail { keyword, value, line }
  }

  kinds = Kind.all.filter(kind => kind is not :preamble).map(kind => kind.name).join(", ")
  keywords = Keyword.all.map(keyword => keyword.spelling).join(", ")
  fail Mistake {
    line,
    message: "a line can't start with \"{text.cut(' ').0}\". Use one of: {kinds}, {keywords}",
  }
}

fn Section.add(edit self, take detail: Detail) {
  spelling = detail.keyword.spelling
  if not @kind.keywords.has(detail.keyword) {
    fail detail.mistake(
      if Kind.preamble.keywords.has(detail.keyword) {
        "\"{spelling}\" belongs at the top of the file"
      } else {
        owners = Kind.all.filter(kind => kind.keywords.has(detail.keyword)).map(kind => kind.name)
        "\"{spelling}\" belongs under a {owners.join(" or a ")}"
      }
    )
  }

  if not detail.keyword.may_repeat and @detail(detail.keyword) is some(first) {
    fail detail.mistake("\"{spelling}\" was already given on line {first.line}")
  }

  @details.push(detail)
}
