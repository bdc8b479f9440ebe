// Sheds as earlier versions of the page saved them, oldest first. Never regenerate or reformat
// them.

// This has no dates or histories, and was saved before the form refused light bins. "Boxes" is a
// 500 t bin and 29 of 1 t, with 2 rotten and then 88 sound. "Corner" is eight bins of 20 t, with 3
// rotten.
pub const shed_before_dates: Str = embed "1_before_dates.json"

// This has a history, but was saved before there were marks. "North" was shipped, and its second
// bin was split off as "Hill".
pub const shed_before_marks: Str = embed "2_before_marks.json"

// This has marks, but doesn't say which cuts were made with them. "North" was kept with Bin 1
// passed over. "South" has 9 sound, Bin 1's three marks and 21 more sound. "East" has 9 sound and
// no mark.
pub const shed_before_marked_cuts: Str = embed "3_before_marked_cuts.json"
