// Swipe actions for the rows of a list.

pub module

import ./src/buttons
import ./src/rows

pub type Action<Id> = rows.Action<Id>
pub type Button<Id> = buttons.Button<Id>
pub type Effect = rows.Effect
pub type Length = rows.Length
pub type Row<K, Id> = rows.Row<K, Id>
pub type Side = rows.Side
pub type Width = rows.Width
