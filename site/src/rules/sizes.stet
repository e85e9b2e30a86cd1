// Reads a number of ballots, as a pasted line or a sheet gives it.
import ./ballots { StackSize, max_stack }

pub fn read_size(written: Str) -> StackSize? {
  number = try written.replace(",", "").to_int()

  // Commas have to be in their places, so that "1,5" isn't taken for fifteen.
  if written.has(',') and number.with_commas() != written { return none }
  StackSize.of(number)
}

pub fn not_a_size(written: Str) -> Text {
  "“{written}” isn't a whole number from 1 to {max_stack.with_commas()}."
}
