// The five people who are owed a letter.

// `title` is how a guest is named in the middle of a sentence.
pub table Guest | title: Str {
  duchess       | "the Duchess"
  colonel       | "the Colonel"
  bishop        | "the Bishop"
  aunt          | "Aunt Lavinia"
  quill         | "Miss Quill"
}

pub const guest_count = 5

expect Guest.all.size == guest_count
