part of spelling

// So a line that's written in pieces is the same.
pub proof fn spelling_joins(front: [u32], back: [u32]) {
  decreases back.size
  claim spelled(front + back) == spelled(front) + spelled(back)

  if back.size > 0 { spelling_joins(front, back[..back.size - 1]) }
}
