// Counts the orders that contain a combination of items, after the orders themselves are gone.

pub module
