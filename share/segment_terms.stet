// The segments that the studio splits a panel into.
import unicode

pub const max_segments = 8

// Different entries in one pasted list of addresses.
pub const max_pasted = 2_000

// It's saved without the spaces around it.
pub type SegmentName = Text
  where 1 <= unicode.trim(it).char_count() <= 40, "Enter a name of 1 to 40 characters."

pub data Segment { key id: Text, name: Text }

// Every place that a tester can be in: each segment in order, and then none, for "No segment".
pub fn places_among(segments: [Segment]) -> List<Segment?> {
  segments.map(segment => some(copy segment)) + [none]
}

// Some of a panel's testers, or all of them.
pub type Scope = segment(Segment) | no_segment | whole_panel

pub fn scope_of(place: Segment?) -> Scope {
  if place is some(segment) { :segment(segment) } else { :no_segment }
}

pub fn scopes_among(segments: [Segment]) -> List<Scope> {
  places_among(segments).map(scope_of) + [Scope.whole_panel]
}

pub fn Scope.label(self) -> Text {
  match self {
    :segment(segment) => segment.name
    :no_segment => "No segment"
    :whole_panel => "Whole panel"
  }
}

pub fn label_of(place: Segment?) -> Text { scope_of(place).label() }

// What stands for it in a request, a page's address or a select. No segment's id is this short.
pub fn Scope.id(self) -> Text {
  match self {
    :segment(segment) => segment.id
    :no_segment => "none"
    :whole_panel => ""
  }
}

// Whether it includes a tester who is in this segment, or in none.
pub fn Scope.has(self, segment: Segment?) -> Bool {
  match self {
    :segment(own) => segment?.id == own.id
    :no_segment => segment is none
    :whole_panel => true
  }
}
