// Whether the player has cleared the site's data.

// A crash, or a save that's damaged or lost, leaves something behind. A clearing leaves nothing.
pub fn is_cleared() -> Bool {
  Storage.keys(:local).is_empty() and Storage.keys(:unsent).is_empty()
}
