// Counts the orders that contain a combination of items, after the orders themselves are gone.

pub module

import ./src/orders

pub type Item = orders.Item
pub type Orders = orders.Orders
pub type Full = orders.Full
