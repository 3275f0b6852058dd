// Takes a description as far as a test needs, for the tests of several modules.
import ./analysis { Analysis }
import ./factory { Factory }
import ./reader

pub fn analyzed(description: Str) -> (Factory, Analysis) {
  factory = reader.read(description)
  (factory, analysis.analyze(factory))
}

// Returns "LINE: MESSAGE", with 0 for a mistake that has no line, or "none" if it's accepted.
pub fn mistake_in(description: Str) -> Text {
  _ = reader.read(description) catch e { return "{e.line else 0}: {e.message}" }
  "none"
}
