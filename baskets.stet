// Counts the orders that contain a combination of items, after the orders themselves are gone.
//
// A combination is popular if it's in at least a threshold's number of orders. An Index keeps only
// the popular ones that are closed, which means that they can't be enlarged without losing an
// order. Any other popular combination is in the same orders as its commonest stored superset.

pub module

import ./src/ceiling
import ./src/index
import ./src/numbering
import ./src/on_offer
import ./src/orders
import ./src/ranking
import ./src/recommendation
import ./src/suggestions

pub type Item = numbering.Item
pub type Orders = orders.Orders
pub type Full = orders.Full

pub type Threshold = ranking.Threshold
pub type Ceiling = ceiling.Ceiling
pub type OverCeiling = ceiling.OverCeiling
pub type Index = index.Index
pub type Count = index.Count
pub type Suggestion = suggestions.Suggestion
pub type Recommendation = recommendation.Recommendation
pub type OnOffer = on_offer.OnOffer
pub type Percent = recommendation.Percent
pub type LoadError = index.LoadError
