// The shed as it's kept in this browser. Every change to it goes through this file.
import storage
import ./rules/example
import ./rules/shed { Shed }

live slot = storage.slot("shed", Shed(), area: :unsent)

pub live lots = @slot.value.lots
pub live is_unreadable = @slot.is_unreadable

pub fn add_examples() { @slot.change(it => example.add_to(edit it)) }
