// Gives managers fair notice of a cut, by moving it from portions that are due soon to later ones.

pub type NoticeDays = Int where 0 <= it <= 365
