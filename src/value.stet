// The types that fields and formulas have.

pub type Kind = text | number | date | boolean
