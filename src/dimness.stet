// Finds the columns that have had too little light for too long, from a dim lamp or a smear.

// The first dim column and the last, and how many there are. Those between may not all be dim.
pub data DimColumns { first_column: u16, last_column: u16, count: u16 }
