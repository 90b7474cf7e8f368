// What a branch sends. Each value's range is part of its type, so it's checked once, where it's
// read from a request or from the disk.

pub type BranchName = Text where is_branch_name(it)

fn is_branch_name(text: Str) -> Bool {
  1 <= text.size <= 32 and text.bytes.all(c => c is 'a'..='z' | '0'..='9' | '-')
}
