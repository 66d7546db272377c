// The name of an account, a team or a rule.
pub type Name = Text where 1 <= it.char_count() <= 100
