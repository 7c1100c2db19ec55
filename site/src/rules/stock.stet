// Cloth that the buyer has already.

// These are to a tenth of a millimetre, which is exact for eighths of a yard.
pub type Metres = Decimal(4)

pub const max_stock: Metres = 1000

// It's one length, as it came off the bolt.
pub type Stock = Metres where 0 <= it <= 1000
