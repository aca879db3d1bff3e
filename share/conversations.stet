// A confirmed foursome's four conversations, in the words that the server and the page share.

// Whom a conversation is with.
pub type Kind = friend | stranger

pub table Order  | label: Str       | first: Kind | second: Kind {
  friend_first   | "Friend first"   | :friend     | :stranger
  stranger_first | "Stranger first" | :stranger   | :friend
}
