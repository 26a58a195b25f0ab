// Decides which bundle rules should take which items of a basket, to give the lowest total.

pub module

import ./basket

pub type Money = basket.Money
pub type Quantity = basket.Quantity
pub type Count = basket.Count
pub type Item = basket.Item
pub type Slot = basket.Slot
pub type Rule = basket.Rule
pub type TooLarge = basket.TooLarge
