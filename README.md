# baskets
A packed index of closed item sets, which counts the orders that contain any popular combination of items. SPEC.md describes it.
