// Someone's part in one study, and which controls the page offers them for it. access.stet has the
// last word, and proves that it agrees with these.

// A `producer` runs the study, so that's whoever started it, or any admin who isn't on its panel. A
// `colleague` is anyone else in the studio.
pub type Part = producer | colleague | tester

pub fn Part.may_pick(self) -> Bool { self == :producer }

// That covers moving testers between them too.
pub fn Part.may_change_segments(self) -> Bool { self == :producer }
