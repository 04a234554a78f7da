// What a producer says about a study. A form shows the message that follows each `where`.

pub type Title = Text
  where not it.is_blank() and it.char_count() <= 80, "Enter a name of up to 80 characters."

pub type Description = Text where it.char_count() <= 1_000, "Keep this to 1,000 characters."

// Each of these has a hundred small units, which is what a price counts.
pub table Currency | code: Str | label: Str {
  usd              | "USD"     | "US dollars"
  eur              | "EUR"     | "Euros"
  gbp              | "GBP"     | "Pounds sterling"
  cad              | "CAD"     | "Canadian dollars"
  aud              | "AUD"     | "Australian dollars"
  brl              | "BRL"     | "Brazilian reais"
  inr              | "INR"     | "Indian rupees"
}

pub data StudyDetails {
  game: Title,
  title: Title,
  intro: Description = "",
  currency: Currency = :usd,
}

pub table Stage | label: Str {
  draft         | "Draft"
  open          | "Open"
  closed        | "Closed"
}

pub table Kind | label: Str {
  chapter      | "Chapter"
  costumes     | "Costume set"
  character    | "Character"
  pass         | "Season pass"
  bundle       | "Bundle"
  other        | "Add-on"
}

pub data AddOnDetails { name: Title, kind: Kind = :chapter, description: Description = "" }

// Four prices for each of these is already as much as a tester will think about with care.
pub const max_add_ons = 20

pub const max_picture_bytes = 5_000_000
