// Saved games as text, for the tests that read them.

// A game that the first release saved.
pub const first_release: Str = embed "saves/first_release.json"
