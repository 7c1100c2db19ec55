// Costumes as earlier versions of the page saved them, oldest first. Each is named for what came
// next, and has to go on opening.

// These two have their repeats in whole millimetres. The panels lie at 0 and 201 cm, on a 7 cm
// repeat that shrinks 3%.
pub const panels_before_exact_repeats: Str = embed "old_saves/panels_before_exact_repeats.json"
pub const gown_before_exact_repeats: Str = embed "old_saves/gown_before_exact_repeats.json"

pub const gown_before_sizes: Str = embed "old_saves/gown_before_sizes.json"
pub const gown_before_stock: Str = embed "old_saves/gown_before_stock.json"
